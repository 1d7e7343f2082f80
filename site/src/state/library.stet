// Opens benches: the examples, those that this browser has kept, and one that came in a link.
import browser
import router
import widgets/toasts
import ../rules/examples
import ../rules/recipe
import ./document
import ./editor
import ./playhead
import ./selection

pub fn open(text: Str) {
  bench = recipe.read(text) catch mistake {
    toasts.show("That bench can't be opened. {mistake.message}", kind: :error, duration: 0s)
    return
  }

  editor.settle()
  document.open(bench)
  introduce()
}

// An example starts with something worth seeing already selected.
fn introduce() {
  example = examples.all.first_where(it => it.recipe == document.text)
  selection.select(if example is some(found) { :mark(found.focus) } else { :nothing })
  playhead.go_to(example?.tick else 0)
}

pub fn link() -> Text {
  (page, _) = browser.window.location.href.cut('?')
  "{page.cut('#').0}?bench={document.text.percent_encode()}"
}

// The link is taken out of the address, or a reload would go back to it and seem to lose the edits.
task start {
  introduce()
  if router.query("bench") is some(text) {
    open(text)
    router.replace("?")
  }
}
