import test_tabs { css, open_tab, wait }
import ../views/helpers { open_bench, open_own_bench, open_recipe, recipe_of, row_of }

with test_tabs

const record = "Record keys onto keys"
const keys = "c@1 ca@3 cat@5 cats@11 catsu@21 cats@23 dog@29"

test "keys land at the ticks that they're typed in, and the take is one step for Undo" {
  tab = open_tab("/")
  tab.click(record)
  wait(300ms)
  tab.press("p")
  wait(400ms)
  tab.press("space")
  tab.press(".")
  wait(10s)
  tab.press("x")
  expect row_of(tab, "keys") == "p@1 ␣@3 .@3" and row_of(tab, "results") == ".@13"
  tab.click("Undo")
  expect row_of(tab, "keys") == keys and tab.is_disabled("Undo")
}

test "a take with no keys in it leaves the track alone" {
  tab = open_tab("/")
  tab.click(record)
  expect row_of(tab, "keys") == keys and tab.attribute(record, "aria-pressed") == "true"
  tab.press("escape")
  expect row_of(tab, "keys") == keys and tab.is_disabled("Undo")
}

test "a bar is recorded as a lookalike, and doesn't end the track" {
  tab = open_recipe("length 20\nkeys:")
  tab.click(record)
  tab.press("|")
  tab.press("escape")
  expect recipe_of(tab) == "length 20\nkeys: ¦@0"
}

test "another edit ends the take" {
  tab = open_tab("/")
  tab.click(record)
  tab.press("a")
  tab.click("Add track")
  tab.press("b")
  expect row_of(tab, "keys") == "a@0" and tab.attribute(record, "aria-pressed") == "false"
}

test "a take with no keys in it doesn't empty the saved track when another bench is opened" {
  tab = open_tab("/")
  tab.type("Value", "mine")
  tab.click(record)
  open_bench(tab, "A photo finish")
  open_own_bench(tab)
  expect row_of(tab, "keys") == keys.replace("cat@", "mine@")
}

test "a title that's typed during a take with no keys in it is kept" {
  tab = open_tab("/")
  tab.click(record)
  tab.click("Details")
  tab.type("Title", "Mine")
  wait(10s)
  expect tab.texts(css("h1")) == ["Mine"]
}

test "typing on past the end of a take doesn't start another over it" {
  tab = open_tab("/")
  tab.click(record)
  tab.press("h")
  tab.press("i")
  wait(10s)
  for key in ["space", "y", "o"] { tab.press(key) }
  expect row_of(tab, "keys") == "h@0 i@0"
}

test "a key that the bench has no room for is refused aloud" {
  tab = open_recipe("keys:\nwords = batch(keys, 2)\nlines = batch(words, 5)")
  tab.click(record)
  for _ in 0..25 { tab.press("a") }
  expect tab.texts(css("#lane-0 .marble")).size == 24
  expect tab.is_visible("That's more than lines has room to show.")
}

table Key | key: Str | value: Str {
  letter  | "p"      | "p"
  stop    | "."      | "."
  space   | "space"  | "␣"
  enter   | "enter"  | ""
}

// Each batch could multiply the values in an event, so this has room for just four keys.
const cramped = """
  length 10
  keys: old@5
  b1 = batch(keys, 1)
  b2 = batch(b1, 1)
  b3 = batch(b2, 1)
  b4 = batch(b3, 1)
  """

test "a take has each character typed during it, or says why not, and none from after it" (
  during: [Key; 6],
  after: [Key; 3],
) {
  set_time_limit(5m)
  tab = open_recipe(cramped)
  tab.click(record)
  for key in during { tab.press(key.key) }
  typed = during.filter(key => key != :enter).map(key => "{key.value}@0")
  expect tab.is_visible("That's more than b4 has room to show.") == (typed.size > 4)

  wait(3s)
  for key in after { tab.press(key.key) }
  kept = if typed.is_empty() { "old@5" } else { typed[..min(typed.size, 4)].join(" ") }
  expect row_of(tab, "keys") == kept
}

const real_time = "tick 20ms\nlength 120\nkeys:"

test "with a tick length, a take runs in real time and keeps each key's exact time" {
  tab = open_recipe(real_time)
  wait(777ms)
  tab.click(record)
  wait(100ms)
  tab.press("a")
  wait(145ms)
  tab.press("b")
  expect row_of(tab, "keys") == "a@5 b@12" and tab.value("Playhead") == "12"
  wait(2145ms)
  expect tab.attribute(record, "aria-pressed") == "true"
  wait(20ms)
  expect tab.attribute(record, "aria-pressed") == "false" and tab.value("Playhead") == "120"
  tab.press("c")
  expect recipe_of(tab) == "{real_time} a@100ms b@245ms"
  tab.click("Undo")
  expect recipe_of(tab) == real_time
}

test "a key sits on its nearest tick, even one that the playhead hasn't reached" {
  tab = open_recipe("tick 1000ms\nlength 10\nkeys:")
  tab.click(record)
  wait(1500ms)
  tab.press("a")
  expect row_of(tab, "keys") == "a@2" and tab.value("Playhead") == "1"
}

test "Play keeps its speed, and a take that interrupts it begins at 0" {
  tab = open_recipe(real_time)
  tab.click("Play")
  wait(1100ms)
  expect tab.value("Playhead") == "5"
  tab.click(record)
  wait(50ms)
  expect tab.value("Playhead") == "2"

  // Another edit ends the take, and leaves the playhead playing.
  tab.click("Add track")
  wait(500ms)
  expect tab.value("Playhead") == "4"
}
