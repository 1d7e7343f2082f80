// Opens benches: the examples, those that this browser has kept, and one that came in a link.
// It also deletes those that were kept.
import browser
import router
import widgets/toasts
import ../rules/bench { Bench }
import ../rules/examples
import ../rules/recipe
import ../rules/saved_list { Entry }
import ./document
import ./editor
import ./playhead
import ./saving
import ./selection

// The person's other benches, with the latest first.
pub live other_entries =
  saved_list.entries(saved_list.own(saving.recipes)).filter(entry => entry.recipe != document.text)

pub fn open(text: Str) {
  bench = read_or_complain(text) else return
  editor.settle()
  document.open(bench)
  introduce()
}

fn read_or_complain(text: Str) -> Bench? {
  recipe.read(text) catch mistake {
    toasts.show("That bench can't be opened. {mistake.message}", kind: :error, duration: 0s)
    return none
  }
}

// An example starts with something worth seeing already selected.
fn introduce() {
  example = examples.all.first_where(it => it.recipe == document.text)
  selection.select(if example is some(found) { :mark(found.focus) } else { :nothing })
  playhead.go_to(example?.tick else 0)
}

// A link can bring a title of any length, which mustn't push the notice's button off the screen.
const max_title_bytes = 120

// Each deletion has a notice of its own, which lasts long enough to be reached by keyboard.
pub action delete(entry: Entry, title: Text) {
  overlap if running

  deletion = saving.delete(entry) else return
  name = if title.size > max_title_bytes { "{title.first_bytes(max_title_bytes)}…" } else { title }
  if await toasts.show_with_button("Deleted “{name}”.", "Put it back", duration: 30s) {
    saving.put_back(deletion, document.text)
  }
}

pub fn link() -> Text {
  (page, _) = browser.window.location.href.cut('?')
  "{page.cut('#').0}?bench={document.text.percent_encode()}"
}

// The link is taken out of the address, or a reload would go back to it and seem to lose the edits.
task start {
  if router.query("bench") is some(text) {
    if read_or_complain(text) is some(bench) { document.open_link(bench) }
    router.replace("?")
  }

  introduce()
}
