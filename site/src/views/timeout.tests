// The step that gives up after a silence, from end to end.
import test_tabs { BrowserTab, css, open_tab }
import ./helpers { exported, open_recipe, recipe_of, row_of, send_to_a_friend, set_tick_length }

with test_tabs

const paused = "length 30\nkeys: a@2 b@5 c@14\nguard = timeout(keys, 6)"

// What the bottom row shows with the playhead at this tick.
fn shown_at(tab: BrowserTab, tick: Int) -> Text {
  tab.type("Playhead", "{tick}")
  tab.texts(css(".lane .holdings")).last() else ""
}

test "a pause ends the stream, and scrubbing shows when it will" {
  tab = open_recipe(paused)
  expect row_of(tab, "guard") == "a@2 b@5 timeout@11"
  expect [0, 2, 8, 11].map(tick => shown_at(tab, tick))
    == ["times out at 6", "a times out at 8", "b times out at 11", "Finished at 11"]
}

test "“timeout” says how long nothing had come, and leads back to the last event" {
  tab = open_recipe(paused)
  tab.click("timeout in guard at tick 11")
  expect tab.texts(css(".journey span"))
    == ["guard gave up: nothing had come for 6 ticks, since “b” at tick 5."]
  expect tab.texts(css(".origins li"))
    == ["b in keys at tick 5", "timeout in guard at tick 11, after nothing from keys for 6 ticks"]
  tab.click(css(".journey .chip"))
  expect tab.texts(css(".fate h2")) == ["b in keys at tick 5"]
}

test "a keystroke after the pause is told when the step timed out, and so are the exports" {
  tab = open_recipe(paused)
  tab.click("c dropped by guard at tick 14")
  reason = "guard dropped “c”: guard had timed out at tick 11."
  expect tab.texts(css(".journey span")) == [reason]
  expect exported(tab, format: each("Plain text", "Markdown")).ends_with("- At tick 14, {reason}")
}

test "an event in the very tick that the wait runs out is too late" {
  tab = open_recipe(paused)
  tab.click("c in keys at tick 14")
  for _ in 0..3 { tab.click("One tick earlier") }
  expect row_of(tab, "guard") == "a@2 b@5 timeout@11"
  expect tab.texts(css(".headline")) == ["Dropped by guard at tick 11."]
  tab.click("One tick earlier")
  expect row_of(tab, "guard") == "a@2 b@5 c@10 timeout@16" and tab.count(css(".lanes .cross")) == 0
}

test "the step finishes with its source, unless the wait runs out in that tick" {
  (end, sent) = each((9, "a@2 b@5"), (11, "a@2 b@5 timeout@11"))
  tab = open_recipe(paused.replace("c@14", "|@{end}"))
  expect row_of(tab, "guard") == sent and shown_at(tab, 30) == "Finished at {end}"
}

test "later steps take “timeout” as an ordinary value" {
  tab = open_recipe("""
    length 30
    page: old@1 new@3
    replies = overlap(page, 12, 2)
    guard = timeout(replies, 6)
    shown = delay(guard, 2)
    """)

  expect tab.is_visible("old dropped by guard at tick 13")
  expect row_of(tab, "shown") == "new@7 timeout@13" and shown_at(tab, 30) == "Finished at 13"
  tab.click("timeout in shown at tick 13")
  expect tab.texts(css(".origins li"))[0] == "new in page at tick 3"
}

fn headline_of(tab: BrowserTab, event: Str) -> Text {
  tab.click(event)
  tab.texts(css(".headline"))[0]
}

// The events that match a selector, in each of three rows.
fn marbles(tab: BrowserTab, selector: Str) -> List<Text> {
  List.filled_by(3, row => tab.texts(css("#lane-{row} .marble{selector}")).join(" "))
}

fn lost(tab: BrowserTab) -> List<Text> { marbles(tab, ".vanished") }

test "a keystroke is lost even though the “timeout” after it gets through" {
  tab = open_recipe(
    "length 30\nkeys: a@2 b@4\nguard = timeout(keys, 6)\nsteady = throttle(guard, 5)"
  )
  expect row_of(tab, "steady") == "a@2 timeout@10" and lost(tab) == ["b", "b", ""]
  expect headline_of(tab, "b in keys at tick 4") == "Dropped by steady at tick 4."
  expect headline_of(tab, "b in guard at tick 4") == "Dropped by steady at tick 4."
  expect headline_of(tab, "timeout in guard at tick 10") == "Reaches steady at tick 10."
  tab.click("timeout in steady at tick 10")
  expect tab.texts(css(".origins li"))[0] == "b in keys at tick 4"
}

test "selecting a keystroke lights the “timeout” that follows it, all the way down" {
  tab = open_recipe(
    "length 30\nkeys: a@2 b@4\nguard = timeout(keys, 6)\nsteady = throttle(guard, 5)"
  )
  tab.click("b in keys at tick 4")
  expect marbles(tab, ":not(.dimmed)") == ["b", "b timeout", "timeout"]
  expect marbles(tab, ".dimmed") == ["a", "a", "a"]
}

test "a keystroke is lost when its own “timeout” takes its place" {
  tab = open_recipe(
    "length 30\nkeys: a@1 b@3\nguard = timeout(keys, 4)\nquiet = debounce(guard, 6)"
  )
  expect headline_of(tab, "a in keys at tick 1") == "Dropped by quiet at tick 3."
  expect headline_of(tab, "b in keys at tick 3") == "Dropped by quiet at tick 7."
  expect lost(tab) == ["a b", "a b", ""]
}

test "a keystroke isn't dropped because the “timeout” after it is" {
  tab = open_recipe("length 30\nkeys: a@2\nguard = timeout(keys, 6)\none = limit(guard, 1)")
  expect headline_of(tab, "a in keys at tick 2") == "Reaches one at tick 2."
  expect tab.texts(css(".journey span")) == [
    "guard passed “a” straight on, and followed it with “timeout” at tick 8.",
    "one passed “a” straight on.",
  ]
  expect headline_of(tab, "timeout dropped by one at tick 8") == "Dropped by one at tick 8."
  expect lost(tab) == ["", "timeout", ""]
}

test "a keystroke still arrives in a batch with its “timeout”" {
  tab = open_recipe("length 30\nkeys: a@2 b@5\nguard = timeout(keys, 6)\nall = batch(guard, 8)")
  expect tab.texts(css("#lane-2 .marble")) == ["[a,b,timeout]"]
  expect headline_of(tab, "b in keys at tick 5") == "Reaches all at tick 19."
}

test "the warning names a keystroke whose “timeout” gets through in its place" {
  tab = open_recipe("""
    tick 50ms
    length 20
    keys: a@0ms m@150ms b@290ms
    guard = timeout(keys, 200ms)
    steady = throttle(guard, 300ms)
    """)

  change = "is dropped by steady. By ticks, it reaches steady."
  sentences = [
    "“b” (keys, 290 ms) {change}",
    "steady sends “a” “timeout”. By ticks, it sends “a” “b”.",
  ]

  expect tab.texts(css(".rounding li")) == sentences
  expect headline_of(tab, "b in keys at tick 6") == "Reaches steady at tick 6."
  expect tab.texts(css(".exact-fate")) == ["At the exact times, it {change}"]
  expect exported(tab, format: each("Plain text", "Markdown"))
    .ends_with("At the exact times:\n\n- {sentences.join("\n- ")}")
}

const late = "length 30\nkeys: a@8\nguard = timeout(keys, 6)"

test "if nothing has come when the wait runs out, the step gives up and sends nothing" {
  tab = open_recipe(each(late, late.replace("a@8", "")))
  expect row_of(tab, "guard") == ""
  expect [5, 6].map(tick => shown_at(tab, tick)) == ["times out at 6", "Finished at 6"]
  expect tab.texts(css(".happenings li"))
    == ["guard gives up, since nothing has come, then finishes."]
}

test "a first keystroke that's too late is told when the step timed out, and so are the exports" {
  tab = open_recipe(late)
  tab.click("a in keys at tick 8")
  reason = "guard dropped “a”: guard had timed out at tick 6."
  expect tab.texts(css(".headline")) == ["Dropped by guard at tick 8."]
  expect tab.texts(css(".journey span")) == [reason]
  expect tab.texts(css(".ranges li"))[0] == "From tick 6 to 30, the output is the same."
  expect exported(tab, format: each("Plain text", "Markdown")).ends_with("- At tick 8, {reason}")
}

test "a first keystroke has to come before the tick that the wait runs out in" {
  tab = open_recipe(late)
  tab.click("a in keys at tick 8")
  for _ in 0..2 { tab.click("One tick earlier") }
  expect row_of(tab, "guard") == "" and tab.is_visible("a dropped by guard at tick 6")
  expect tab.texts(css(".journey span"))
    == ["guard dropped “a”: guard had timed out at tick 6, just before it arrived."]
  tab.click("One tick earlier")
  expect row_of(tab, "guard") == "a@5 timeout@11"
}

test "a request that's still under way doesn't count as something having come" {
  tab = open_recipe("length 30\nkeys: a@1\nreply = switch(keys, 9)\nguard = timeout(reply, 6)")
  expect row_of(tab, "guard") == "" and shown_at(tab, 6) == "Finished at 6"
  expect tab.is_visible("a dropped by guard at tick 10")
}

test "the silence behind an event is given in milliseconds too" {
  tab = open_recipe("tick 50ms\nkeys: a@1\nguard = timeout(keys, 6)\nshown = delay(guard, 2)")
  tab.click(each("timeout in guard at tick 7", "timeout in shown at tick 9"))
  expect tab.texts(css(".origins li")) == [
    "a in keys at tick 1",
    "timeout in guard at tick 7, after nothing from keys for 6 ticks (300 ms)",
  ]
}

test "the board draws each wait, and dims those that aren't the selected event's" {
  tab = open_recipe(paused)
  expect tab.count(css(".lanes .bar")) == 3 and tab.count(css(".lanes .bar.dimmed")) == 0
  tab.click("timeout in guard at tick 11")
  expect tab.count(css(".lanes .bar.dimmed")) == 2
}

test "a wait past the timeline leaves nothing waiting, and the bands look on to its end" {
  tab = open_recipe("length 10\nkeys: a@3 b@8\nguard = timeout(keys, 6)")
  expect row_of(tab, "guard") == "a@3 b@8" and shown_at(tab, 10) == "b times out at 14"
  expect not exported(tab).contains("holding")
  tab.click("Row guard")
  expect tab.texts(css(".tally")) == ["Gets 2 events, sends 2 and drops 0."]
  tab.click("b in keys at tick 8")
  expect tab.texts(css(".headline")) == ["Reaches guard at tick 8."]
  expect tab.texts(css(".ranges li")) == [
    "It can't move without changing the output.",
    "From 3 to 8, only the output's timing changes.",
    "At 2, guard sends “b” “a” in place of “a” “b”.",
    "At 9, guard loses “b”.",
  ]
}

test "the warning names an event that only rounding makes too late" {
  tab = open_recipe("tick 100ms\nlength 20\nkeys: a@40ms b@520ms\nguard = timeout(keys, 500ms)")
  expect row_of(tab, "guard") == "a@0 timeout@5" and tab.is_visible("b dropped by guard at tick 5")
  expect tab.texts(css(".rounding li")) == [
    "“b” (keys, 520 ms) reaches guard. By ticks, it is dropped by guard.",
    "guard sends “a” “b” “timeout”. By ticks, it sends “a” “timeout”.",
  ]
  set_tick_length(tab, "20")
  expect tab.value("Setting of guard") == "25" and row_of(tab, "guard") == "a@2 b@26 timeout@51"
  expect tab.count(css(".rounding")) == 0
}

test "the step is added from the menu, and outlasts a reload and a link" {
  tab = open_recipe("length 30\nkeys: a@1 b@2")
  tab.click("Add step")
  tab.click("Give up after a silence")
  tab.type("Setting of timeout", "3")
  expect row_of(tab, "timeout") == "a@1 b@2 timeout@5"
  expect tab.texts(css(".row-panel > p"))[0]
    == "Passes on each event from keys. Once 3 ticks pass with none, it sends “timeout” and finishes. If none has come at all, it only finishes."
  tab.reload()
  other = send_to_a_friend(tab)
  expect [row_of(tab, "timeout"), row_of(other, "timeout")].all(it => it == "a@1 b@2 timeout@5")
  expect recipe_of(other) == "length 30\nkeys: a@1 b@2\ntimeout = timeout(keys, 3)"
}

test "Help lists the step" {
  tab = open_tab("/")
  tab.click("Help")
  expect tab.texts(css(".help h3")).has("Give up after a silence")
}
