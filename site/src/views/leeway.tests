import test_tabs { BrowserTab, css, open_tab, role }
import ./helpers { drag_through, open_recipe, recipe_of, row_of }

with test_tabs

test "a dropped keystroke shows how far it can slide, and what lies beyond" {
  tab = open_tab("/")
  tab.click("cat in keys at tick 5")

  // At 4, its reply comes at 14, just before "cats" would abandon it. At 9, "cats" replaces it in
  // the debounce, so nothing abandons the request for "ca".
  expect tab.texts(css(".ranges li")) == [
    "From tick 5 to 8, the output is the same.",
    "At 4, results also sends “cat”.",
    "At 9, results also sends “ca”.",
  ]
  tab.click("At 4")
  expect row_of(tab, "results") == "cat@14 cats@21 dog@39"
}

test "an event that gets through only changes the timing, even if its reply is past the timeline" {
  tab = open_tab("/")
  tab.click("dog in keys at tick 29")
  expect tab.texts(css(".ranges li")) == [
    "It can't move without changing the output.",
    "From 23 to 35, only the output's timing changes.",
    "At 22, results loses “dog”.",
  ]
}

fn select_in(recipe: Str, event: Str) -> BrowserTab {
  tab = open_recipe(recipe)
  tab.click(event)
  tab
}

test "the bands follow an event that's still waiting, and its fate stops at the timeline's end" {
  tab = select_in("length 20\nkeys: a@16\nslow = delay(keys, 5)", "a in keys at tick 16")
  expect tab.texts(css(".ranges li")) == [
    "It can't move without changing the output.",
    "From 0 to 20, only the output's timing changes.",
  ]
  expect tab.texts(css(".headline")) == ["Still waiting in slow at tick 20."]
}

test "a loss just after the end of the timeline is a loss" {
  recipe = "length 20\nkeys: a@12 b@20\nquiet = debounce(keys, 3)\nresults = switch(quiet, 7)"
  expect select_in(recipe, "b in keys at tick 20").texts(css(".ranges li")) == [
    "It can't move without changing the output.",
    "From 19 to 20, only the output's timing changes.",
    "At 18, results loses “a”.",
  ]
}

test "a stream that finishes after the end of the timeline still finishes" {
  recipe = "length 20\nkeys: a@1 a@10 |@18\nquiet = debounce(keys, 3)\nchanged = distinct(quiet)"
  expect select_in(recipe, "a in keys at tick 10").texts(css(".ranges li")) == [
    "From tick 4 to 15, the output is the same.",
    "From 0 to 18, only the output's timing changes.",
  ]
}

test "the bands wait for the last reply in a queue" {
  recipe = "length 10\nkeys: a@0 b@1 c@2 d@3 e@4 f@5\nreplies = queue(keys, 30)"
  expect select_in(recipe, "f in keys at tick 5").texts(css(".ranges li")) == [
    "From tick 4 to 10, the output is the same.",
    "At 3, replies sends “f” “e” in place of “e” “f”.",
  ]
}

test "the bands wait for the longest queue, whose last reply is at tick 3,600" {
  set_time_limit(120s)
  keys = List.filled_by(120, at => "k{at}@{at}").join(" ")
  tab = select_in("length 120\nkeys: {keys}\nreplies = queue(keys, 30)", "k119 in keys at tick 119")
  expect tab.texts(css(".ranges li")) == [
    "From tick 118 to 120, the output is the same.",
    "At 117, replies sends “k119” “k118” in place of “k118” “k119”.",
  ]
}

test "the band on the track covers the ticks that the words give" {
  tab = open_tab("/")
  tab.click("cat in keys at tick 5")
  (band, track) = (tab.bounding_box(css(".band.same")), tab.bounding_box(css(".pad")))
  expect ((band.x - track.x) / track.width * 400.0).round() == 45.0
  expect (band.width / track.width * 400.0).round() == 40.0
  tab.click("dog in keys at tick 29")
  wide = tab.bounding_box(css(".band.retimed"))
  expect ((wide.x - track.x) / track.width * 400.0).round() == 225.0
  expect (wide.width / track.width * 400.0).round() == 130.0
}

test "a value changes as it's typed, as one step, and one that's refused is explained" {
  tab = open_tab("/")
  tab.click("dog in keys at tick 29")
  tab.type("Value", "fox x")
  expect tab.count(role(:alert)) == 1 and row_of(tab, "results") == "cats@21 fox@39"
  tab.click("One tick later")
  expect tab.value("Value") == "fox" and tab.count(role(:alert)) == 0
  tab.click("Undo")
  expect row_of(tab, "results") == "cats@21 fox@39"
  tab.click("Undo")
  expect tab.value("Value") == "dog" and tab.is_disabled("Undo")
}

test "a value that's half typed stays with its own event when another is dragged" {
  tab = open_tab("/")
  tab.click("dog in keys at tick 29")
  tab.type("Value", "fox")
  drag_through(tab, "c in keys at tick 1", [8])
  tab.press("escape")
  tab.pointer_up()
  expect tab.value("Value") == "c" and row_of(tab, "keys").starts_with("c@1 ")
  expect row_of(tab, "keys").ends_with("fox@29")
}

test "the buttons move an event by a tick, as far as the start of its track" {
  tab = open_tab("/")
  tab.click("c in keys at tick 1")
  tab.click("One tick earlier")
  expect tab.texts(css(".fate h2")) == ["c in keys at tick 0"]
    and tab.is_disabled("One tick earlier")
  tab.click("Delete event")
  expect row_of(tab, "keys").starts_with("ca@3 ")
}

test "deleting an event leaves the other exact times, and that of the track's end" {
  tab = select_in("tick 50ms\nlength 20\nkeys: a@10ms b@290ms |@510ms", "a in keys at tick 0")
  tab.click("Delete event")
  expect recipe_of(tab) == "tick 50ms\nlength 20\nkeys: b@290ms |@510ms"
}

test "with several outputs, each end of the slide names just those that change" {
  recipe = """
    keys: a@8 b@15 c@30
    late = delay(keys, 1)
    quiet = debounce(keys, 4)
    slow = throttle(keys, 4)
    asked = switch(keys, 2, 6)
    """
  tab = select_in(recipe, "b in keys at tick 15")
  expect tab.texts(css(".ranges li")) == [
    "It can't move without changing the output.",
    "From 12 to 24, only the output's timing changes.",
    "At 11, quiet loses “a” and slow loses “b”.",
    "At 25, asked loses “b”.",
  ]
}

test "the bands are the selected event's own, on any track and in a shared tick" {
  recipe = """
    mode: m@1 n@2 o@3
    keys: a@10 b@10 c@10 |@30
    slow = throttle(keys, 5)
    """

  tab = select_in(recipe, "c in keys at tick 10")
  ranges: List<Text> = [
    "From tick 10 to 14, the output is the same.",
    "At 9, slow sends “c” in place of “a”.",
    "At 15, slow also sends “c”.",
  ]

  expect tab.texts(css(".ranges li")) == ranges
  tab.click("One tick later")
  expect tab.texts(css(".ranges li")) == ranges
  tab.click("At 15")
  expect tab.texts(css(".ranges li")) == [
    "It can't move without changing the output.",
    "From 15 to 30, only the output's timing changes.",
    "At 14, slow loses “c”.",
  ]
}

test "a stream that would no longer finish is more than a change of timing" {
  recipe = """
    close: x@5
    clock: t@10
    keys: a@1
    signal = sample(close, clock)
    shown = until(keys, signal)
    """

  // After the clock's only tick, nothing ever samples the signal.
  tab = select_in(recipe, "x in close at tick 5")
  expect tab.texts(css(".ranges li"))
    == ["From tick 0 to 10, the output is the same.", "At 11, shown no longer finishes."]
  tab.click("At 11")
  expect tab.texts(css(".ranges li"))
    == ["From tick 11 to 40, the output is the same.", "At 10, shown finishes."]
}

test "typing that Escape ends is a step of its own for Undo" {
  tab = open_tab("/")
  tab.type("Value", "mine")
  tab.press("escape")
  tab.type("Setting of results", "3")
  tab.click("Undo")
  expect tab.value("Setting of results") == "7" and row_of(tab, "keys").contains("mine@5")
}
