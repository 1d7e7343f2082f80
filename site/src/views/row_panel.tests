import test_tabs { css, open_tab, role }
import ./helpers { open_recipe, row_of }

with test_tabs

test "a step's slider changes the output, and the words that describe it" {
  tab = open_tab("/")
  tab.click("Row results")
  expect tab.texts(css(".tally")) == ["Gets 3 events, sends 2 and drops 1."]
  tab.type("Setting of results", "6")
  expect row_of(tab, "results") == "cat@14 cats@20 dog@38"
  tab.type("Ticks for every other request", "9")
  expect row_of(tab, "results") == "cat@14 cats@23 dog@38"
  expect tab.texts(css(".setting small")) == ["3 ticks", "6, 9 ticks"]
  tab.type("Setting of results", "10")
  expect tab.texts(css(".tally"))
    == ["Gets 3 events, sends 1 and drops 1. At the end, 1 still waiting."]
}

test "requests that are set to take the same time have one setting from then on" {
  tab = open_recipe("length 20\nkeys: a@1\nreply = switch(keys, 7, 3)")
  tab.click("Row reply")
  tab.type("Ticks for every other request", "7")
  expect tab.texts(css(".row-panel h2")) == ["reply = switch(keys, 7)"]
  tab.type("Setting of reply", "9")
  expect tab.texts(css(".row-panel h2")) == ["reply = switch(keys, 9)"]
}

test "a step's operation, source and name can be changed" {
  tab = open_tab("/")
  tab.click("Row results")
  tab.type("Operation", "Ignore while busy")
  expect row_of(tab, "results") == "cat@15 dog@39"
  tab.type("Source", "keys")
  expect row_of(tab, "results") == "c@8 cats@18 catsu@28 dog@36"
  expect tab.count(css(".badge")) == 2
  tab.type("Name", "quiet")
  expect tab.count(role(:alert)) == 1
  tab.type("Name", "shown")
  expect tab.texts(css(".row-panel h2")) == ["shown = exhaust(keys, 7)"]
}

test "a new step reads the bottom row, and a new track if it needs one" {
  tab = open_tab("/")
  tab.click("Add track")
  tab.type("Playhead", "30")
  tab.click("Add an event at 30")
  tab.click("Add step")
  tab.click("Stop on a signal")
  expect tab.texts(css(".row-panel h2")) == ["until = until(results, input)"]
  expect row_of(tab, "until") == "cats@21"
}

test "a new step's second source is the nearest row, if every other is already read" {
  tab = open_recipe("length 20\none: a@1\ntwo: b@2\nboth = merge(one, two)\nlate = delay(both, 2)")
  tab.click("Add step")
  tab.click("Pair in order")
  expect tab.texts(css(".row-panel h2")) == ["zip = zip(late, both)"]
}

test "a step can be spliced in, branched off and removed" {
  tab = open_tab("/")
  tab.click("Row quiet")
  tab.click("Insert a step after")
  tab.click("Delay")
  expect row_of(tab, "changed") == "cat@12 cats@18 dog@36"
  tab.click("Branch off")
  tab.click("Take the first few")
  expect tab.texts(css(".row-panel h2")) == ["limit = limit(delay, 4)"]
  tab.click("Row delay")
  tab.click("Remove row")
  expect tab.texts(css(".sources")) == ["← keys", "← quiet", "← changed", "← quiet"]
}

test "a track that's in use can be opened or cleared, but not removed" {
  tab = open_tab("/")
  tab.click("Row keys")
  tab.click("Remove row")
  expect tab.is_visible("quiet needs keys. Change what it reads, or remove it first.")
  tab.click("Finishes")
  expect tab.count(css(".lanes .finish")) == 0
  tab.click("Clear")
  expect tab.count(css(".lanes .marble")) == 0 and tab.is_disabled("Clear")
}

test "the timeline can't be made too short for its events" {
  tab = open_tab("/")
  tab.click("Details")
  tab.type("Title", "My own")
  tab.type("Length", "30 ticks")
  expect tab.is_visible("keys would run past the end of the timeline, at tick 30.")
  expect tab.value("Length") == "40"
  tab.type("Length", "60 ticks")
  expect tab.attribute("Playhead", "max") == "60" and tab.texts(css("h1")) == ["My own"]
}

test "a step's second source is changed without its first" {
  tab = open_tab("/")
  tab.click("Row results")
  tab.type("Operation", "Stop on a signal")
  tab.type("Second source", "keys")
  expect tab.texts(css(".row-panel > p")) == [
    "Passes on events from changed until keys sends anything, and then finishes.",
    "Gets 10 events, sends 0 and drops 10.",
  ]
}
