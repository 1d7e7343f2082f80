// Nothing that a person has made is lost, whatever else they go on to do.
import test_tabs { BrowserTab, css, wait }
import ../views/helpers { open_bench, open_own_bench, open_recipe, row_of }

with test_tabs

// None of these asks for any change to the events on a track.
type Errand = press_record | press_play | escape | linger | retitle | add_track | reload | browse

fn run_errand(tab: BrowserTab, errand: Errand, edit title: Text) {
  match errand {
    :press_record => tab.click("Record keys onto keys")
    :press_play => tab.click(css(".play"))
    :escape => tab.press("escape")
    :linger => wait(3s)
    :retitle => {
      title.add("x")
      tab.click("Details")
      tab.type("Title", title)
      tab.click("Details")
    }
    :add_track => tab.click("Add track")
    :reload => tab.reload()
    :browse => {
      open_bench(tab, "A new bench")
      open_own_bench(tab)
    }
  }
}

test "a bench keeps its events and its title through any errands" (errands: [Errand; 4]) {
  set_time_limit(5m)
  tab = open_recipe("# x\nlength 10\nkeys: a@1 b@4 |@9")
  var title = "x"
  for errand in errands { run_errand(tab, errand, edit title) }
  tab.reload()
  expect tab.texts(css("h1")) == [title]
  expect row_of(tab, "keys") == "a@1 b@4" and tab.is_visible("End of keys at tick 9")
}
