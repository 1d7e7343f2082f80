import test_tabs { css, open_tab, wait }
import ./helpers { open_recipe }

with test_tabs

test "scrubbing shows each row's pending timers and held values" {
  tab = open_tab("/")
  tab.type("Playhead", "12")
  expect tab.texts(css(".holdings"))
    == ["4 of 7 sent", "cats fires at 14", "cat remembered", "cat reply at 15"]
  tab.type("Playhead", "36")
  expect tab.texts(css(".holdings"))
    == ["Finished at 35", "Finished at 35", "Finished at 35", "dog reply at 39"]
}

test "a tick in a story moves the playhead, which then lists that tick in order" {
  tab = open_tab("/")
  tab.click("cat in keys at tick 5")
  tab.click("Go to tick 14")
  expect tab.texts(css(".happenings li")) == [
    "quiet fires the timer for “cats”, then sends “cats”.",
    "changed gets “cats”, then sends “cats”.",
    "results gets “cats”, then drops “cat”.",
  ]
  tab.click("Next happening")
  expect tab.value("Playhead") == "21"
  tab.click("Previous happening")
  tab.click("Previous happening")
  expect tab.value("Playhead") == "11"
}

test "playing stops at the end, starts over from there, and gives way to scrubbing" {
  tab = open_tab("/")
  tab.type("Playhead", "35")
  tab.click("Play")
  wait(500ms)
  expect tab.value("Playhead") == "37"
  wait(5s)
  expect tab.value("Playhead") == "40" and tab.is_disabled("Next happening")
  tab.click("Play")
  wait(300ms)
  expect tab.value("Playhead") == "1"
  tab.type("Playhead", "9")
  wait(1s)
  expect tab.value("Playhead") == "9" and tab.is_visible("Play")
}

test "a timer's dial shows how much of it has run" {
  tab = open_tab("/")
  tab.type("Playhead", "13")
  expect (tab.attribute(css("#lane-1 .clock"), "style") else "").contains("66%")
  expect (tab.attribute(css("#lane-3 .clock"), "style") else "").contains("71%")
}

test "the keys step the playhead, but not while a value is being typed" {
  tab = open_tab("/")
  tab.press(",")
  tab.press(",")
  tab.press(".")
  expect tab.value("Playhead") == "10"
  tab.type("Value", "p.p")
  wait(1s)
  expect tab.value("Playhead") == "10" and tab.value("Value") == "p.p"
}

test "the playhead stays on a timeline that's made shorter" {
  tab = open_recipe("a:")
  tab.type("Playhead", "38")
  tab.click("Details")
  tab.type("Length", "20 ticks")
  expect tab.texts(css(".knob")) == ["20"] and tab.texts(css(".holdings")) == ["0 of 0 sent"]
}
