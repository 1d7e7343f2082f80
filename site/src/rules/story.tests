import ./helpers { Sketch, run_of }

fn headline(story: Story) -> Text { story.verdicts.map(verdict => verdict.text).join(" ") }

// The story of the first event at this place, with `step` beneath two tracks.
fn told(step: Str, row: Size, tick: Size) -> Text {
  run = run_of("length 20\none: a@1 b@2 b@9 c@18 |@19\ntwo: x@5 y@6\ns = {step}")
  story = story_of(run, EventId { row, tick, turn: 0 })
  "{headline(story)} {story.lines.map(line => "{line.tick} {line.text}").join(" ")}"
}

test "each way of being dropped is explained, with the event that's to blame" {
  expect told("debounce(one, 3)", 0, 1)
    == "Dropped by s at tick 2. 2 dropped “a”: “b” arrived before its timer fired."
  expect told("throttle(one, 3)", 0, 2)
    .ends_with("still shut, after letting “a” through at tick 1.")
  expect told("throttle_last(one, 9)", 0, 2)
    .ends_with("“b” took its place while the throttle was shut.")
  expect told("switch(one, 3)", 0, 1).ends_with("its request was abandoned when “b” arrived.")
  expect told("exhaust(one, 3)", 0, 2)
    .ends_with("the request for “a”, from tick 1, was still under way.")
  expect told("distinct(one)", 0, 9).ends_with("it repeats the value that was sent at tick 2.")
  expect told("limit(one, 2)", 0, 9).ends_with("“b” had already finished the stream, at tick 2.")
  expect told("combine(one, two)", 0, 1).ends_with("before the other row had sent anything.")
  expect told("sample(one, two)", 0, 1).ends_with("“b” took its place before a signal came.")
  expect told("sample(one, two)", 1, 6).ends_with("there was nothing new to sample.")
  expect told("sample(one, two)", 0, 18)
    .ends_with("19 dropped “c”: it was still waiting when the stream finished.")
  expect told("until(one, two)", 1, 5).starts_with("Stops s at tick 5.")
}

test "an event that's too late is told whether it missed by a tick or by a turn" {
  run = run_of("keys: a@1 b@1 c@2\nidle: |@1\nonce = limit(keys, 1)\npairs = zip(idle, keys)")
  expect trace.drops(run).filter(drop => drop.reason == :too_late).map(drop => why(run, drop)) == [
    "“a” had already stopped the stream, earlier in this tick",
    "“a” had already finished the stream, at tick 1",
    "the stream had already finished",
  ]
}

test "each way of getting through is explained" {
  expect told("debounce(one, 3)", 0, 2) == "Reaches s at tick 5. 5 sent “b” after 3 ticks of quiet."
  expect told("delay(one, 1)", 0, 2).ends_with("3 held “b” for 1 tick, and then sent it.")
  expect told("queue(one, 3)", 0, 2).ends_with("7 got the reply to “b” after 5 ticks.")
  expect told("merge(one, two)", 0, 2).ends_with("2 passed “b” straight on.")
  expect told("batch(one, 3)", 0, 1).ends_with("5 collected “a” into “[a,b]”.")
  expect told("zip(one, two)", 0, 2).ends_with("6 paired “b” into “b+y”.")
  expect told("combine(one, two)", 1, 6)
    .ends_with("6 combined “y” into “b+y”, and into 2 more after that.")
  expect told("sample(one, two)", 1, 5).ends_with("5 took “x” as the signal to send “b”.")
  expect told("delay(one, 1)", 2, 2) == "An output of s. "
}

test "a timeout says how long nothing had come, and when it gave up" {
  expect told("timeout(one, 6)", 2, 8)
    == "An output of s. 8 gave up: nothing had come for 6 ticks, since “b” at tick 2."
  expect told("timeout(two, 1)", 1, 5).ends_with("5 dropped “x”: s had timed out at tick 1.")
  expect told("timeout(one, 6)", 0, 1).ends_with("1 passed “a” straight on.")
  expect told("timeout(one, 6)", 0, 2)
    .ends_with("2 passed “b” straight on, and followed it with “timeout” at tick 8.")
  expect told("timeout(one, 6)", 0, 9).ends_with("9 dropped “b”: s had timed out at tick 8.")
  expect told("timeout(one, 7)", 0, 9).ends_with("timed out at tick 9, just before it arrived.")
}

test "a value that only looks like a step's own timeout is an ordinary one" {
  run = run_of("keys: timeout@1\nnear = timeout(keys, 2)\nfar = timeout(near, 5)")
  lines = [(1, 1), (1, 3), (2, 3)].map(((row, tick)) => {
    story_of(run, EventId { row, tick, turn: 0 }).lines.map(line => line.text).join(" ")
  })

  expect lines == [
    "passed “timeout” straight on.",
    "gave up: nothing had come for 2 ticks, since “timeout” at tick 1. passed “timeout” straight on.",
    "",
  ]
}

test "an event that outlasts the timeline is waiting, and not dropped" {
  expect told("delay(one, 3)", 0, 18)
    == "Still waiting in s at tick 20. 20 is still holding “c” when the timeline ends. Its timer is due at tick 21."
}

test "an event that forks has a fate on each branch" {
  run = run_of("a: p@1 q@2\nb = throttle(a, 5)\nc = delay(a, 1)\nd = delay(a, 2)")
  story = story_of(run, EventId { row: 0, tick: 2, turn: 0 })
  expect headline(story) == "Reaches c at tick 3 and d at tick 4. Dropped by b at tick 2."
  expect story.verdicts.map(verdict => verdict.tone) == [:passed, :dropped]
}

test "a story names every step that dropped the event or still holds it, at the first such tick" {
  run = run_of("""
    length 10
    keys: a@1 b@2
    late = delay(keys, 2)
    twice = merge(keys, late)
    slow = throttle(twice, 5)
    once = limit(keys, 1)
    long = delay(keys, 20)
    asked = queue(keys, 15)
    """)

  story = story_of(run, EventId { row: 0, tick: 2, turn: 0 })
  expect story.verdicts.map(verdict => verdict.text) == [
    "Dropped by slow at tick 2 and once at tick 2.",
    "Still waiting in long at tick 10 and asked at tick 10.",
  ]
  expect story.lines.map(line => "{run.bench.name(line.row)}@{line.tick}").join(" ")
    == "late@4 twice@2 twice@4 slow@2 slow@4 once@2 long@10 asked@10"

  // In both of these, the first timer that's pending belongs to "a".
  expect story.lines[6..].map(line => line.text) == [
    "is still holding “b” when the timeline ends. Its timer is due at tick 22.",
    "is still holding “b” when the timeline ends.",
  ]
}

test "an event is drawn as vanished just when its story says that it was dropped" (sketch: Sketch) {
  run = Run(sketch.bench())
  survivors = trace.survivors(run)
  for event in run.events(0) {
    story = story_of(run, event.id)
    expect story.verdicts.all(verdict => verdict.tone == :dropped) == not survivors.has(event.id)
    expect headline(story).ends_with(".")
  }
}

test "an event doesn't share the fate of a timeout that follows a batch of it" {
  run = run_of("keys: a@1\nall = batch(keys, 2)\nguard = timeout(all, 4)\none = limit(guard, 1)")
  expect headline(story_of(run, EventId { row: 0, tick: 1, turn: 0 })) == "Reaches one at tick 3."
}

test "a sample's signal counts as arriving, and a timeout that's the signal counts only for itself" {
  run = run_of("keys: a@1\nmode: x@3\nguard = timeout(keys, 4)\nseen = sample(mode, guard)")
  expect [(0, 1), (2, 5)].map(((row, tick)) => headline(story_of(run, EventId {
    row,
    tick,
    turn: 0,
  }))) == ["Dropped by seen at tick 1.", "Reaches seen at tick 5."]
}
