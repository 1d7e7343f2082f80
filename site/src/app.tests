import test_tabs { BrowserTab, css, open_tab }
import ./views/helpers { exported, open_recipe, row_of }

with test_tabs

test "the first screen draws the search box, and marks what vanished" {
  tab = open_tab("/")
  expect tab.texts(css(".lane:nth-child(3) .marble")) == ["cat", "cats", "cats", "dog"]
  expect tab.texts(css(".lane:nth-child(2) .vanished")) == ["c", "ca", "cat", "catsu", "cats"]
  expect tab.count(css(".lanes .cross")) == 5
}

test "selecting a keystroke tells its story, and lights its way" {
  tab = open_tab("/")
  tab.click("cat in keys at tick 5")
  expect tab.texts(css(".headline")) == ["Dropped by results at tick 14."]
  expect tab.texts(css(".journey p > span")) == [
    "quiet sent “cat” after 3 ticks of quiet.",
    "changed passed “cat” straight on.",
    "results dropped “cat”: its request was abandoned when “cats” arrived.",
  ]
  expect tab.texts(css(".journey .when")) == ["tick 8", "tick 8", "tick 14"]
  expect tab.texts(css(".lanes .marble:not(.dimmed)")) == ["cat", "cat", "cat"]
  expect tab.count(css(".wire.lit")) == 3
}

test "a cross leads to the event that was dropped, and its story to the culprit" {
  tab = open_tab("/")
  tab.click("catsu dropped by quiet at tick 23")
  expect tab.texts(css(".fate h2")) == ["catsu in keys at tick 21"]
  tab.click("Select cats from keys at tick 23")
  expect tab.texts(css(".headline")) == ["Dropped by changed at tick 26."]
}

test "an output names the input that caused it" {
  tab = open_tab("/")
  tab.click("cats in results at tick 21")
  expect tab.texts(css(".origins li")) == ["cats in keys at tick 11"]
  expect tab.count(css(".wire.lit")) == 3
}

test "the example in README.md runs as it's shown" {
  tab = open_tab("/")
  tab.click("Edit as text")
  tab.type("Recipe", "length 20\nkeys: c@1 ca@3 cat@8\nquiet = debounce(keys, 3)")
  tab.click("Apply")
  expect row_of(tab, "quiet") == "ca@6 cat@11" and tab.texts(css(".lanes .vanished")) == ["c"]
  tab.click(each("c in keys at tick 1", "c dropped by quiet at tick 3"))
  expect tab.texts(css(".headline, .journey p > span, .ranges li")) == [
    "Dropped by quiet at tick 3.",
    "quiet dropped “c”: “ca” arrived before its timer fired.",
    "From tick 1 to 3, the output is the same.",
    "At 0, quiet also sends “c”.",
    "At 4, quiet sends “c” in place of “ca”.",
  ]

  expect exported(tab) == """
    tick       0    5    10   15   20
    keys       -c-a----t------------
    quiet      ------a----t---------   debounce(keys, 3)
      dropped     c

    a = ca   t = cat

    - At tick 3, quiet dropped “c”: “ca” arrived before its timer fired.
    """
}

test "the help states the order within a tick" {
  tab = open_tab("/")
  tab.click("Help")
  expect tab.texts(css(".help ol li"))[0] == "Timers that are due fire, oldest first."
}

test "the help says that the bands look past the end of the timeline" {
  tab = open_tab("/")
  tab.click("Help")
  expect tab.has_text(css(".help"), "They let time run on until no timer is left")
}

test "the help explains milliseconds, logs and the warning" {
  tab = open_tab("/")
  tab.click("Help")
  for topic in ["Milliseconds", "Paste a log", "When rounding matters"] {
    expect tab.texts(css(".help h3")).has(topic)
  }
}

test "the page fits a phone, and only the timeline scrolls sideways" {
  tab = open_tab("/")
  tab.resize(360, 740)
  expect not tab.overflows_horizontally(css("html, .toolbar, .heading, .additions, .inspector"))
  expect tab.texts(css(".inspector .holdings"))[1] == "cats fires at 14"
  tab.click("Row results")
  expect not tab.overflows_horizontally(css(".inspector"))
}

// The tick at which each match is drawn. `edge` goes from 0 at its left to 1 at its right.
fn ticks_of(tab: BrowserTab, selector: Str, edge: F64) -> List<F64> {
  track = tab.bounding_box(css(".pad"))
  tab.bounding_boxes(css(selector))
    .map(box => ((box.x + box.width * edge - track.x) / track.width * 400.0).round() / 10.0)
}

test "events, timers and the playhead are drawn at their ticks" {
  tab = open_tab("/")
  expect ticks_of(tab, "#lane-1 .marble", 0.5) == [8.0, 14.0, 26.0, 32.0]
  expect ticks_of(tab, "#lane-3 .bar", 0.0) == [8.0, 8.0, 14.0, 32.0]
  expect ticks_of(tab, "#lane-3 .bar", 1.0) == [15.0, 14.0, 21.0, 39.0]
  expect ticks_of(tab, "#lane-2 .cross", 0.5) == [26.0]
  expect ticks_of(tab, ".lanes .finish", 0.5) == [35.0, 35.0, 35.0, 39.0]
  expect ticks_of(tab, ".knob", 0.5) == [11.0]
}

test "a click on the ruler puts the playhead at that tick" {
  tab = open_tab("/")
  tab.point_at("Playhead", tab.bounding_box(css(".pad")).width * 37.0 / 40.0 + 14.0, 20.0)
  tab.pointer_down()
  tab.pointer_up()
  expect tab.value("Playhead") == "37"
}

test "clicking and typing at random breaks nothing" {
  set_time_limit(120s)
  tab = open_tab("/")
  tab.run_random_steps(60)
}

test "the largest bench can be opened and asked about" {
  set_time_limit(120s)
  marks = List.filled_by(60, at => "k{at % 7}@{at * 2}").join(" ")
  steps = List.filled_by(9, at => "s{at + 1} = delay(s{at}, 3)").join("\n")
  recipe = "length 120\na: {marks}\nb: {marks}\ns0 = merge(a, b)\n{steps}"
  tab = open_recipe(recipe)
  tab.click("k3 in a at tick 6")
  expect tab.texts(css(".headline")) == ["Reaches s9 at tick 33."]
  tab.click("Add track")
  expect tab.is_visible("A bench has room for 12 rows.")
}

test "a long timeline scrolls to keep the playhead in view" {
  tab = open_recipe("length 120\na:")
  tab.type("Playhead", "110")
  expect tab.bounding_box(css(".knob")).x < tab.bounding_box(css(".ruler .tail")).x
}

test "no key that deletes reaches the bench from an open menu, wherever the focus is in it" {
  tab = open_tab("/")
  (menu, key) = (each("Examples", "Add step"), each("delete", "backspace"))
  tab.click(menu)
  for _ in 0..each(0, 2) { tab.press("down") }
  tab.press(key)
  expect tab.is_disabled("Undo")

  // With the menu closed, the same key deletes the selected event.
  tab.press("escape")
  tab.press(key)
  expect not tab.is_disabled("Undo")
}
