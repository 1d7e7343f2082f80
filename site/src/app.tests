import test_tabs { css, open_tab }

with test_tabs

test "the first screen draws the search box, and marks what vanished" {
  tab = open_tab("/")
  expect tab.texts(css(".lane:nth-child(3) .marble")) == ["cat", "cats", "cats", "dog"]
  expect tab.texts(css(".lane:nth-child(2) .vanished")) == ["c", "ca", "cat", "catsu", "cats"]
  expect tab.count(css(".lanes .cross")) == 5
}

test "selecting a keystroke tells its story, and lights its way" {
  tab = open_tab("/")
  tab.click("cat in keys at tick 5")
  expect tab.texts(css(".headline")) == ["Dropped by results at tick 14."]
  expect tab.texts(css(".journey p > span")) == [
    "quiet sent “cat” after 3 ticks of quiet.",
    "changed passed “cat” straight on.",
    "results dropped “cat”: its request was abandoned when “cats” arrived.",
  ]
  expect tab.texts(css(".journey .when")) == ["tick 8", "tick 8", "tick 14"]
  expect tab.texts(css(".lanes .marble:not(.dimmed)")) == ["cat", "cat", "cat"]
  expect tab.count(css(".wire.lit")) == 3
}

test "a cross leads to the event that was dropped, and its story to the culprit" {
  tab = open_tab("/")
  tab.click("catsu dropped by quiet at tick 23")
  expect tab.texts(css(".fate h2")) == ["catsu in keys at tick 21"]
  tab.click("Select cats from keys at tick 23")
  expect tab.texts(css(".headline")) == ["Dropped by changed at tick 26."]
}

test "an output names the input that caused it" {
  tab = open_tab("/")
  tab.click("cats in results at tick 21")
  expect tab.texts(css(".origins li")) == ["cats in keys at tick 11"]
  expect tab.count(css(".wire.lit")) == 3
}

test "the help states the order within a tick" {
  tab = open_tab("/")
  tab.click("Help")
  expect tab.texts(css(".help ol li"))[0] == "Timers that are due fire, oldest first."
}

test "the page fits a phone, and only the timeline scrolls sideways" {
  tab = open_tab("/")
  tab.resize(360, 740)
  expect not tab.overflows_horizontally(css("html, .toolbar, .heading, .inspector"))
  expect tab.texts(css(".inspector .holdings"))[1] == "cats fires at 14"
  tab.click("Row results")
  expect not tab.overflows_horizontally(css(".inspector"))
}
