import ./bench { Mark, Track }
import ./helpers {
  Sketch, TimedSketch, TrackSketch, Wait, Grain, Letter, Offset, Tick, bench_of, typing,
}
import ./model
import ./step { Operation }

fn warning_in(text: Str) -> Warning? { warning_for(bench_of(text)) }

fn reaching(row: Size) -> Result { Result { reaches: [row], dropped_by: [] } }

fn lost_in(row: Size) -> Result { Result { reaches: [], dropped_by: [row] } }

const first = MarkId { row: 0, index: 0 }

test "a keystroke that only rounding lets through is named, and so is its output" {
  expect warning_in(typing) == Warning {
    inputs: [ChangedInput { mark: first, by_ticks: reaching(1), exactly: lost_in(1) }],
    outputs: [ChangedOutput { row: 1, by_ticks: ["c", "ca", "cat"], exactly: ["ca", "cat"] }],
  }

  expect warning_in(typing.replace("300ms", "5")) is none
}

test "a signal that's dropped either way isn't named" {
  text = "tick 100ms / length 10 / edits: a@240ms / close: x@160ms / stored = until(edits, close)"
  expect warning_in(text) == Warning {
    inputs: [ChangedInput { mark: first, by_ticks: reaching(2), exactly: lost_in(2) }],
    outputs: [ChangedOutput { row: 2, by_ticks: ["a"], exactly: [] }],
  }
}

test "time runs on past the timeline in both, and an output can change when no result does" {
  text = "tick 100ms / length 10 / clicks: a@740ms b@1030ms / gestures = batch(clicks, 300ms)"
  expect warning_in(text) == Warning {
    inputs: [],
    outputs: [ChangedOutput { row: 1, by_ticks: ["[a]", "[b]"], exactly: ["[a,b]"] }],
  }
}

test "inputs with one value are told apart, though the output is the same" {
  text = "tick 100ms / a: x@240ms x@160ms / b = limit(a, 1)"
  expect warning_in(text) == Warning {
    inputs: [
      ChangedInput { mark: first, by_ticks: reaching(1), exactly: lost_in(1) },
      ChangedInput {
        mark: MarkId { row: 0, index: 1 },
        by_ticks: lost_in(1),
        exactly: reaching(1),
      },
    ],
    outputs: [],
  }
}

test "the order of an output counts, even on a track that nothing reads" {
  expect warning_in("tick 100ms / a: x@240ms y@160ms")?.outputs
    == [ChangedOutput { row: 0, by_ticks: ["x", "y"], exactly: ["y", "x"] }]
}

test "when an output sends or finishes doesn't count" {
  expect warning_in("tick 100ms / a: x@140ms |@260ms / b = delay(a, 2)") is none
}

test "a bench with nothing between its ticks has no warning" (sketch: Sketch, grain: Grain) {
  expect warning_for(sketch.bench()) is none
  expect warning_for(TimedSketch { sketch, grain, offsets: [Offset.no_time; 7] }.bench()) is none
}

// The rest is a plain model of the warning. It follows each input down the rows, where the code
// works up from the bottom, and it shares nothing with exact.stet or playout.stet.
fn modeled_in_millis(bench: Bench, size: Int) -> List<Row> {
  var rows = copy bench.rows
  for edit row in rows {
    if edit row.body is :track(track) {
      track.end = track.end.map(tick => Size(track.exact_end else tick * size))
      for edit mark in track.marks {
        mark.tick = mark.exact else mark.tick * size
        if track.end is some(end) and end < mark.tick { track.end = mark.tick }
      }
    }

    if edit row.body is :step(step) and step.operation != :limit {
      step.amount *= size
      if step.other_amount is some(other) { step.other_amount = other * size }
    }
  }

  rows
}

fn modeled_result(rows: [Row], outputs: [Size], mark: MarkId) -> Result {
  :track(track) = rows[mark.row].body else panic("that row is a step")
  streams = model.streams_of(rows)
  sending_order = List.filled_by(track.marks.size, at => at).sorted_by(at => track.marks[at].tick)
  place = sending_order.find(mark.index) else panic("there's no such mark")
  var family: List<EventId> = [streams[mark.row].events[place].id]
  var result = Result { reaches: [], dropped_by: [] }
  for row, stream in streams {
    for event in stream.events {
      // What becomes of a "timeout" is no concern of the event that it follows.
      if event.silence is not none { continue }
      if event.causes.any(cause => family.has(cause)) { family.push(event.id) }
    }

    if outputs.has(row) and family.any(id => id.row == row) { result.reaches.push(row) }
    if stream.lost.any(loss => family.has(loss.event)) { result.dropped_by.push(row) }
  }

  result
}

fn expect_as_modeled(timed: TimedSketch) {
  bench = timed.bench()
  (fine, outputs) = (modeled_in_millis(bench, timed.grain.tick_length), bench.outputs())
  var expected = Warning { inputs: [], outputs: [] }
  for row in 0..2 {
    for index in 0..(bench.track(row)?.marks.size else 0) {
      mark = MarkId { row, index }
      by_ticks = modeled_result(bench.rows, outputs, mark)
      exactly = modeled_result(fine, outputs, mark)
      if by_ticks != exactly {
        expected.inputs.push(ChangedInput { mark, by_ticks, exactly })
      }
    }
  }

  for row in outputs {
    by_ticks = model.streams_of(bench.rows)[row].events.map(event => event.value)
    exactly = model.streams_of(fine)[row].events.map(event => event.value)
    if by_ticks != exactly {
      expected.outputs.push(ChangedOutput { row, by_ticks, exactly })
    }
  }

  is_quiet = expected.inputs.is_empty() and expected.outputs.is_empty()
  expect warning_for(bench) == if is_quiet { none } else { expected }
}

test "the warning for any stack is what the model says" (timed: TimedSketch) {
  expect_as_modeled(timed)
}

test "the warning for each operation on its own is what the model says" (
  timed: TimedSketch,
  amounts: (Wait, Wait?),
) {
  for operation in Operation.all {
    sketch = Sketch.of_one_step(timed.sketch.tracks, operation, amounts)
    expect_as_modeled(TimedSketch { ..timed, sketch })
  }
}

// Generated tracks are mostly sparse, so this crowds three events and an end into three ticks.
test "the warning for a crowded track is what the model says" (
  offsets: [Offset; 7],
  letters: [Letter; 3],
) {
  marks: List<(Tick, Letter)> = [(1, letters[0]), (1, letters[1]), (2, letters[2])]
  tracks = (TrackSketch { marks, end: 2 }, TrackSketch { marks, end: 3 })
  for operation in Operation.all {
    sketch = Sketch.of_one_step(tracks, operation, (1, 2))
    expect_as_modeled(TimedSketch { sketch, grain: :even, offsets })
  }
}
