import test_tabs { BrowserTab, css, open_tab }
import ../rules/examples
import ../rules/helpers as benches { typing }
import ./helpers { open_recipe, recipe_of, row_of }

with test_tabs

const keystrokes = """
  1736412345000 keys c
  1736412345420.9 keys cat
  1736412345130 keys ca
  1736412349450 keys Backspace
  """

fn try_log(tab: BrowserTab, log: Str) {
  tab.type("Log", log)
  tab.click("Apply")
}

test "a log is pasted with its tick length, as one step for Undo" {
  tab = open_tab("/")
  tab.click("Paste a log")
  tab.type("Tick length in ms", "100")
  try_log(tab, keystrokes)
  expect row_of(tab, "keys") == "c@0 ca@1 cat@4 Backspace@45"
  expect tab.count(css(".lanes .finish")) == 0 and tab.attribute("Playhead", "max") == "55"
  expect tab.texts(css(".setting small")) == ["3 ticks 300 ms", "7 ticks 700 ms"]
  expect row_of(tab, "results") == "cat@14 Backspace@55"
  expect tab.is_visible("ca dropped by results at tick 7")
  expect tab.texts(css(".rounding li"))
    == ["“ca” (keys, 130 ms) is dropped by quiet. By ticks, it is dropped by results."]
  tab.click("cat in keys at tick 4")
  expect tab.texts(css(".fate h2")) == ["cat in keys at tick 4 (420 ms)"]
  tab.click("Undo")
  expect recipe_of(tab) == examples.all[0].recipe and tab.is_disabled("Undo")
}

test "a bench that has a tick length isn't asked for one" {
  tab = open_recipe(typing)
  tab.click("Paste a log")
  expect tab.count(css("dialog input")) == 0
  try_log(tab, "0 keys a\n6024 keys b\n40 close x")
  expect row_of(tab, "keys") == "a@0 b@120" and row_of(tab, "close") == "x@1"
  expect tab.attribute("Playhead", "max") == "120"
}

test "a log that's refused gets its line and its reason, keeps its text and changes nothing" {
  set_time_limit(120s)
  tab = open_recipe(typing)
  tab.click("Paste a log")
  expect tab.texts(css(".mistake")) == [""]
  tab.click("Apply")
  expect tab.texts(css(".mistake")) == ["The log is empty."]
  for (log, reason) in [
    ("0 keys a\n6025 keys b", "At 6025 ms, this is past tick 120"),
    ("0 keys a\n10 quiet b", "quiet is a step"),
    ("0 keys |\n10 keys a", "keys finishes at 0 ms"),
    ("0 keys a\nsoon keys b", "A time is a number of milliseconds"),
  ] {
    try_log(tab, log)
    tab.press("escape")
    expect tab.has_text(css(".mistake"), "Line 2: {reason}") and tab.value("Log") == log
  }

  tab.click("Cancel")
  expect recipe_of(tab) == typing and tab.is_disabled("Undo")
}

test "a log needs a tick length, which isn't kept if the log is refused" {
  tab = open_tab("/")
  tab.click("Paste a log")
  try_log(tab, keystrokes)
  expect tab.has_text(css(".mistake"), "Give a tick length.")
  tab.type("Tick length in ms", "10")
  tab.click("Apply")
  expect tab.has_text(css(".mistake"), "Line 4: At 4450 ms")
  tab.click("Cancel")
  expect recipe_of(tab) == examples.all[0].recipe and tab.is_disabled("Undo")
}

test "the browser asks before a reload, just when that would lose a log" {
  tab = open_tab("/")
  tab.click("Paste a log")
  tab.reload()
  expect tab.browser_messages().is_empty()
  tab.click("Paste a log")
  tab.type("Log", "0 keys a")
  tab.reload()
  expect tab.browser_messages() == ["Leave site?"]
}
