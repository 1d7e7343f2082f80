import test_tabs { css, open_tab }
import ./helpers { click_at_tick, drag_through, open_recipe, point_at_tick, row_of }

with test_tabs

const keys = "c@1 ca@3 cat@5 cats@11 catsu@21 cats@23 dog@29"

test "dragging an event changes the output as it goes, and is one step for Undo" {
  tab = open_tab("/")
  drag_through(tab, "cats in keys at tick 11", [12, 13, 14])
  expect row_of(tab, "results") == "cat@15 cats@24 dog@39"
  tab.pointer_up()
  point_at_tick(tab, 18)
  expect tab.is_visible("cats in keys at tick 14")
  tab.click("Undo")
  expect row_of(tab, "keys") == keys and tab.is_disabled("Undo")
  tab.click("Redo")
  expect tab.is_visible("cats in keys at tick 14")
}

test "an event passes others, but stops at its track's end, which stops at the last event" {
  tab = open_tab("/")
  drag_through(tab, "c in keys at tick 1", [10, 39])
  tab.pointer_up()
  expect tab.texts(css(".fate h2")) == ["c in keys at tick 35"]
  tab.press("shift+left")
  drag_through(tab, "End of keys at tick 35", [2])
  tab.pointer_up()
  expect tab.is_visible("End of keys at tick 30")
}

test "Escape puts a dragged event back, and leaves nothing to undo" {
  tab = open_tab("/")
  drag_through(tab, "dog in keys at tick 29", [16])
  tab.press("escape")
  point_at_tick(tab, 18)
  tab.pointer_up()
  expect row_of(tab, "keys") == keys and tab.is_disabled("Undo")
}

test "deleting an event in the middle of its drag doesn't hand the drag to another" {
  tab = open_tab("/")
  drag_through(tab, "c in keys at tick 1", [8])
  tab.press("delete")
  point_at_tick(tab, 18)
  tab.pointer_up()
  expect row_of(tab, "keys") == "ca@3 cat@5 cats@11 catsu@21 cats@23 dog@29"
}

test "a touch that's interrupted puts the event back" {
  tab = open_tab("/")
  tab.finger_down("dog in keys at tick 29", 10.0, 10.0)
  tab.finger_move(css(".pad"), 100.0, 10.0)
  expect row_of(tab, "keys") != keys
  tab.cancel_touch()
  expect row_of(tab, "keys") == keys
}

test "a click on a track adds an event that the arrow keys move, but not after the track's end" {
  tab = open_tab("/")
  click_at_tick(tab, 16)
  tab.press("right")
  expect row_of(tab, "keys") == "{keys} a@17"
  click_at_tick(tab, 38)
  expect tab.is_visible("keys finishes at tick 35, and a finished stream never emits again.")
  expect row_of(tab, "keys") == "{keys} a@17"
}

test "a new event is given a number once every letter is taken" {
  letters = List.filled_by(26, at => "{Char(u8('a' + at))}@{at % 20}").join(" ")
  tab = open_recipe("length 20\nkeys: {letters}")
  tab.click("Row keys")
  tab.click("Add an event at 0")
  expect tab.texts(css(".fate h2")) == ["27 in keys at tick 0"]
}

test "Ctrl+Z undoes a move, and both Ctrl+Shift+Z and Ctrl+Y redo it" {
  tab = open_recipe("length 20\nkeys: a@3")
  tab.press_in("a in keys at tick 3", "right")
  for redo in ["ctrl+shift+z", "ctrl+y"] {
    tab.press("ctrl+z")
    expect row_of(tab, "keys") == "a@3"
    tab.press(redo)
    expect row_of(tab, "keys") == "a@4"
  }
}

test "undoing a deletion doesn't leave some other event selected" {
  tab = open_tab("/")
  tab.click("c in keys at tick 1")
  tab.press("backspace")
  tab.click("ca in keys at tick 3")
  expect tab.count(css(".fate")) == 1
  tab.press("ctrl+z")
  expect row_of(tab, "keys") == keys and tab.count(css(".fate")) == 0
}

test "a wide event that's taken by its edge doesn't jump" {
  tab = open_tab("/")
  tab.point_at("catsu in keys at tick 21", 5.0, 13.0)
  tab.pointer_down()
  tab.point_at("catsu in keys at tick 21", 7.0, 13.0)
  tab.pointer_up()
  expect row_of(tab, "keys") == keys
}
