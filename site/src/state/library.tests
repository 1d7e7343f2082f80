// Deleting a saved bench, and putting it back.
import test_tabs { BrowserTab, becomes_true, css, open_tab, wait }
import ../views/helpers {
  delete_latest, link_to, open_bench, open_own_bench, other_benches, row_of,
}

with test_tabs

// "Third" is open, and the others are the "Report" with "b" and then the one with "a".
fn with_two_reports() -> BrowserTab {
  tab = open_tab("/")
  for recipe in ["# Report\nkeys: a@1", "# Report\nkeys: b@2", "# Third\nkeys: c@3"] {
    tab.visit(link_to(recipe))
  }

  tab
}

fn others(tab: BrowserTab) -> List<Text> {
  other_benches(tab).map(bench => "{bench.title} {bench.events}")
}

// The list as it's stored, without its record of which links it has taken in.
fn stored_recipes(tab: BrowserTab) -> Text {
  (tab.stored(:local, "benches") else panic("nothing is stored")).cut_text("links_taken").0
}

// Opens the menu, and goes to the button that deletes the last bench but one.
fn reach_by_keyboard(tab: BrowserTab) {
  tab.focus("Examples")
  for key in ["enter", "end", "up", "up"] { tab.press(key) }
}

test "one of two benches with the same title is deleted by keyboard, and stays gone" {
  tab = with_two_reports()
  expect others(tab) == ["Report b@2", "Report a@1"]
  reach_by_keyboard(tab)
  tab.press("enter")
  expect tab.has_text(css(".toast"), "Deleted “Report”.") and tab.is_focused("Examples")
  expect tab.texts(css("h1")) == ["Third"] and others(tab) == ["Report a@1"]
  tab.reload()
  expect tab.texts(css("h1")) == ["Third"] and others(tab) == ["Report a@1"]
}

test "the notice puts a bench back as it was, by keyboard too" {
  tab = with_two_reports()

  // Links alone don't write the list, so this goes to another bench and back.
  for _ in 0..2 { open_own_bench(tab) }
  saved = stored_recipes(tab)
  reach_by_keyboard(tab)
  tab.press("enter")
  expect stored_recipes(tab) != saved
  wait(20s)
  tab.press("f8")
  tab.press("enter")
  expect stored_recipes(tab) == saved
  tab.reload()
  expect tab.texts(css("h1")) == ["Third"] and others(tab) == ["Report b@2", "Report a@1"]
  open_own_bench(tab)
  expect row_of(tab, "keys") == "b@2"
  tab.click("Examples")
  tab.click(css(".benches [role=group] span", text: "Report"))
  expect row_of(tab, "keys") == "a@1"
}

test "deleting leaves the open bench, its selection, Undo and Redo alone" {
  tab = with_two_reports()
  tab.click("c in keys at tick 3")
  for label in ["One tick later", "One tick later", "Undo"] { tab.click(label) }
  delete_latest(tab)
  expect others(tab) == ["Report a@1"] and tab.texts(css(".fate h2")) == ["c in keys at tick 4"]
  tab.click("Redo")
  expect row_of(tab, "keys") == "c@5"
  for _ in 0..2 { tab.click("Undo") }
  expect row_of(tab, "keys") == "c@3" and tab.is_disabled("Undo")
  expect others(tab) == ["Report a@1"]
}

test "the examples can't be deleted, and the one that's open outlasts a deletion and a reload" {
  tab = with_two_reports()
  open_bench(tab, "A photo finish")
  tab.click("Examples")
  expect tab.count(css(".benches .delete")) == 3
  tab.click("Delete Third")
  tab.reload()
  expect tab.texts(css("h1")) == ["A photo finish"] and others(tab) == ["Report b@2", "Report a@1"]
}

test "each deletion has its own notice, down to the last bench" {
  tab = with_two_reports()
  open_bench(tab, "A photo finish")
  for _ in 0..3 { delete_latest(tab) }
  expect others(tab).is_empty() and tab.count(css(".toast")) == 3
  expect tab.has_text(css(".toast:last-child"), "Deleted “Third”.")
  tab.click(css(".toast:last-child button", text: "Put it back"))
  expect others(tab) == ["Third c@3"]
}

test "a bench that another tab saves while the menu is open isn't deleted in place of the one meant" {
  other = with_two_reports()
  tab = open_tab("/")
  reach_by_keyboard(tab)
  other.visit(link_to("# Report\nkeys: d@4"))
  expect becomes_true(2s, () => tab.count(css(".benches .delete")) == 3)
  tab.press("enter")
  expect others(tab) == ["Report d@4", "Report a@1"]
  tab.click("Put it back")
  expect others(tab) == ["Report d@4", "Report b@2", "Report a@1"]
}

test "a deleted bench stays open in another tab, and is saved again when it's edited or left" {
  tab = with_two_reports()
  other = open_tab("/")
  open_own_bench(other)
  delete_latest(tab)
  expect others(tab) == ["Report a@1"] and row_of(other, "keys") == "b@2"
  if each(true, false) {
    other.click("b in keys at tick 2")
    other.click("One tick later")
    expect others(tab) == ["Report b@3", "Report a@1"]
  } else {
    open_bench(other, "A photo finish")
    expect others(tab) == ["Report b@2", "Report a@1"]
    tab.click("Put it back")
    expect others(tab) == ["Report b@2", "Report a@1"]
  }
}

test "a bench with a long title can be deleted and put back on a phone" {
  tab = open_tab("/")
  tab.resize(360, 740)
  for recipe in ["# {"Long ".repeat(400)}\nkeys: a@1", "# Third\nkeys:"] {
    tab.visit(link_to(recipe))
  }

  tab.click("Examples")
  expect not tab.overflows_horizontally(css(".benches"))
  tab.click(css(".benches .delete"))
  expect tab.has_text(css(".toast"), "Deleted “Long Long")
  expect tab.bounding_box(css(".toast")).height < 200.0
  tab.click("Put it back")
  expect others(tab).size == 1
}

test "the Delete key on a saved bench doesn't delete an event from the open one" {
  tab = with_two_reports()
  tab.click("c in keys at tick 3")
  reach_by_keyboard(tab)
  tab.press("delete")
  expect row_of(tab, "keys") == "c@3"
}

test "a bench that was saved and then opened from a link is deleted from both places, and put back" {
  tab = with_two_reports()
  for _ in 0..2 { open_own_bench(tab) }
  for recipe in ["# Report\nkeys: a@1", "# Fourth\nkeys: d@4"] { tab.visit(link_to(recipe)) }
  expect others(tab) == ["Report a@1", "Third c@3", "Report b@2"]
  delete_latest(tab)
  expect others(open_tab("/")) == ["Third c@3", "Report b@2"]
  tab.click("Put it back")
  expect others(open_tab("/")) == ["Report a@1", "Third c@3", "Report b@2"]
}
