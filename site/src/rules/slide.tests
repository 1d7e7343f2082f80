import ./helpers { Sketch, bench_of }
import ./model

fn slide_of(text: Str, index: Size) -> Slide {
  (bench, mark) = (bench_of(text), MarkId { row: 0, index })
  slide_from(outcomes(bench, mark), marks.get(bench, mark)?.tick else panic("no such mark"))
}

test "a dropped event can slide until it's no longer dropped, or drops another" {
  slide = slide_of("keys: a@8 b@10\nquiet = debounce(keys, 4)", 0)

  // At tick 6 its timer fires just in time. At tick 10 it goes first, since it was placed first.
  expect slide.same == Span { from: 7, to: 10 }
  expect slide.retimed == slide.same
}

test "an event that gets through can't slide without changing when the output comes" {
  slide = slide_of("keys: a@8 b@10 |@20\nquiet = debounce(keys, 4)", 1)
  expect slide.same == Span { from: 10, to: 10 }
  expect slide.retimed == Span { from: 8, to: 11 }
  found = outcomes(bench_of("keys: a@8 b@10 |@20\nquiet = debounce(keys, 4)"), MarkId {
    row: 0,
    index: 1,
  })

  expect found[7..13].map(outcome => change_between(found[10], outcome))
    == [:different, :retimed, :retimed, :same, :retimed, :different]
  expect found.size == 21
}

test "every output counts, and so does the tick that it finishes at" {
  forked = "keys: a@2 b@3\nslow = throttle(keys, 9)\nfast = throttle(keys, 3)"
  expect slide_of(forked, 1).same == Span { from: 2, to: 4 }
  stopped = slide_of("stop: x@5\nkeys:\nshown = until(keys, stop)", 0)
  expect stopped.same == Span { from: 5, to: 5 }
  expect stopped.retimed == Span { from: 0, to: 40 }
}

test "the amber band ends where any output's values change, whichever output that is" {
  (late, quiet, slow) =
    ("late = delay(keys, 1)", "quiet = debounce(keys, 4)", "slow = delay(keys, 2)")
  steps = each([quiet, late, slow], [late, quiet, slow], [late, slow, quiet]).join("\n")

  // At tick 11, the debounce loses "a". The delays would send the same values as far back as 8.
  expect slide_of("keys: a@8 b@15 |@20\n{steps}", 1).retimed == Span { from: 12, to: 20 }
}

// Plays the bench with one event put at another tick, without the code in marks.stet.
fn outcome_at(bench: Bench, mark: MarkId, tick: Size) -> Outcome? {
  var rows = copy bench.rows
  if edit rows[mark.row].body is :track(track) { track.marks[mark.index].tick = tick }
  outcome_of(Bench("", "", bench.length, rows) catch _ { return none })
}

test "any event can be tried at every tick of its track, and at no more" (
  sketch: Sketch,
  pick: u8,
) {
  bench = sketch.with_steps_up_to(3).bench()
  row = Int(pick) % 2
  count = bench.track(row)?.marks.size else panic("a sketch begins with two tracks")
  if count == 0 { return }
  mark = MarkId { row, index: Int(pick) / 2 % count }
  expect outcomes(marks.moved(bench, mark, 0), mark)
    == List.filled_by(bench.length + 2, tick => outcome_at(bench, mark, tick)).filter_map(it => it)
}

// What the plain model says of the outputs, on a timeline with no end.
fn modeled(bench: Bench) -> Outcome {
  streams = model.streams_of(bench.rows)
  bench.outputs().map(row => {
    (events, end) = (streams[row].events, streams[row].end)
    Output { row, values: events.map(it => it.value), ticks: events.map(it => it.id.tick), end }
  })
}

// A sketch's events go up to tick 12, so the shorter timeline ends while timers are pending.
test "the bands compare all that the outputs would ever send, however long the timeline is" (
  sketch: Sketch,
) {
  bench = Bench("", "", each(12, 24), sketch.bench().rows)
  mark = MarkId { row: each(0, 1), index: 0 }
  if marks.get(bench, mark) is none { return }
  for tick, outcome in outcomes(bench, mark) {
    expect outcome == modeled(marks.moved(bench, mark, tick))
  }
}

test "the fullest stack of the slowest queues is played to its end" {
  keys = List.filled_by(120, at => "k{at}@{at}").join(" ")
  steps = List.filled_by(11, at => "s{at + 1} = queue(s{at}, 30)").join("\n")
  bench = bench_of("length 120\ns0: {keys} |@120\n{steps}")

  // The first queue's last reply is at tick 3,600, and each of the other ten adds 30.
  expect outcome_of(bench).map(output => (output.values.size, output.end)) == [(120, 3900)]
  expect outcome_of(bench) == modeled(bench)
}
