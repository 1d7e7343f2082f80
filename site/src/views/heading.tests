import test_tabs { css, open_tab }
import ../rules/helpers as benches { typing }
import ./helpers { open_recipe, recipe_of, row_of, set_tick_length }

with test_tabs

test "the ruler, the settings and the selected event show milliseconds too" {
  tab = open_recipe("{typing}\nfew = limit(keys, 2)\nslow = switch(keys, 7, 2)")
  expect row_of(tab, "keys") == "c@0 ca@6 cat@14" and row_of(tab, "quiet") == "c@6 ca@12 cat@20"
  expect tab.texts(css(".millis")) == ["0 ms", "250 ms", "500 ms", "750 ms", "1000 ms"]
  expect tab.texts(css(".setting small"))
    == ["6 ticks 300 ms", "2 events", "7, 2 ticks 350, 100 ms"]
  tab.type("Playhead", "3")
  expect tab.texts(css(".ruler .tail")) == ["After tick 3 (150 ms)"]
  tab.click("ca in keys at tick 6")
  expect tab.texts(css(".fate h2")) == ["ca in keys at tick 6 (290 ms)"]
  tab.click("ca in quiet at tick 12")
  expect tab.texts(css(".fate h2")) == ["ca in quiet at tick 12 (600 ms)"]
  tab.click("Row slow")
  expect tab.has_text(css(".row-panel"), "They take 7 (350 ms) and 2 ticks (100 ms) by turns.")
  expect tab.is_visible("Every other one: 2 (100 ms)")
}

test "a new tick length keeps the times, and the old one brings back the bench" {
  tab = open_recipe(typing)
  set_tick_length(tab, "10")
  expect tab.attribute("Playhead", "max") == "100" and tab.value("Setting of quiet") == "30"
  expect row_of(tab, "keys") == "c@0 ca@29 cat@70"
    and tab.is_visible("c dropped by quiet at tick 29")
  set_tick_length(tab, "50")
  expect recipe_of(tab) == typing
  tab.click("Undo")
  expect tab.attribute("Playhead", "max") == "100"
}

test "a tick length that's refused gets a reason, and changes nothing" {
  tab = open_recipe(typing)
  (typed, reason) = each(
    ("40", "A tick can't be 40 ms here: the 300 ms of quiet"),
    ("5", "A tick can't be 5 ms here: the 300 ms of quiet"),
    ("1001", "A tick is 1 to 1000 whole milliseconds."),
    ("2.5", "A tick is 1 to 1000 whole milliseconds."),
  )

  tab.click("Details")
  tab.type("Tick length in ms", typed)
  tab.press("enter")
  expect tab.has_text(css(".toast"), reason)
  expect tab.value("Tick length in ms") == "50" and tab.is_disabled("Undo")
}

test "a first tick length changes no tick, and removing it forgets the exact times" {
  tab = open_tab("/")
  set_tick_length(tab, "30")
  expect row_of(tab, "results") == "cats@21 dog@39"
  expect tab.texts(css(".fate h2")) == ["cat in keys at tick 5 (150 ms)"]

  other = open_recipe(typing)
  set_tick_length(other, "")
  expect recipe_of(other) == "length 20\nkeys: c@0 ca@6 cat@14\nquiet = debounce(keys, 6)"
  expect other.count(css(".millis")) == 0
}

test "the other details keep the exact times, and so does a reload" {
  tab = open_recipe(typing)
  tab.click("Details")
  tab.type("Title", "Mine")
  tab.type("Note", "Hers")
  tab.type("Length", "30 ticks")
  tab.reload()
  expect recipe_of(tab) == "# Mine\n> Hers\n{typing.replace("length 20", "length 30")}"
}

test "a length that isn't one of the usual ones is offered among them, in order" {
  tab = open_recipe("length 55\nkeys: a@1")
  tab.click("Details")
  expect tab.texts(css(".about option")) == [20, 30, 40, 55, 60, 80, 120].map(it => "{it} ticks")
}

type Exit = enter | tab | click_outside | escape

test "a tick length is set once, however its field is left, unless that's by Escape" {
  set_time_limit(120s)
  (tab, exit) = (open_recipe(typing), each(Exit.all))

  // Asking for a size moves the test to Chromium, where a field that's taken away gets no change.
  _ = tab.bounding_box(css("h1"))
  tab.click("Details")
  for typed in ["1", "10", "100"] { tab.type("Tick length in ms", typed) }
  if exit == :click_outside { tab.click(css("h1")) } else { tab.press(exit.name) }
  expect tab.value("Setting of quiet") == if exit == :escape { "6" } else { "3" }
  if exit != :escape { tab.click("Undo") }
  expect tab.is_disabled("Undo") and tab.count(css(".toast")) == 0
}
