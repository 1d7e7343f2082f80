// An input has gone just where its value can be read. These give every input a value of its own and
// look for that, so they owe nothing to the causes that the code and the models follow.
import ./bench { Bench }
import ./event { Event }
import ./exact
import ./helpers { Sketch, StepSketch, TimedSketch, Wait }
import ./layout
import ./marks
import ./model
import ./rounding { Result }
import ./run { Run }
import ./story
import ./trace

// A stack that has a timeout in it, with a step right beneath that.
data Guarded { timed: TimedSketch, place: u8, wait: Wait, reader: StepSketch }

fn Guarded.bench(self) -> Bench {
  var steps = copy @timed.sketch.steps
  guard = StepSketch { operation: :timeout, first: 0, second: 0, amounts: (@wait, none) }
  at = min(Int(@place) % 3, steps.size)
  steps.insert(at, StepSketch { ..@reader, first: 0 })
  steps.insert(at, guard)

  // A sample's signal counts as arriving, though its value doesn't.
  steps.retain(step => step.operation != :sample)
  plain = TimedSketch { ..@timed, sketch: Sketch { ..@timed.sketch, steps } }.bench()
  var rows = copy plain.rows
  for number, edit row in rows {
    if edit row.body is :track(track) {
      for index, edit mark in track.marks { mark.value = "k{number}{index}" }
    }
  }

  Bench("", "", plain.length, rows, tick_length: plain.tick_length) catch problem {
    panic("{problem.message}")
  }
}

fn shows(events: [Event], value: Str) -> Bool { events.any(event => event.value.contains(value)) }

// The rows that are named in the verdict that starts with `verb`.
fn rows_in(run: Run, input: Event, verb: Str) -> List<Size> {
  verdicts = story.story_of(run, input.id).verdicts
  text = verdicts.first_where(verdict => verdict.text.starts_with(verb))?.text else return []
  run.bench.row_numbers().filter(row => text.contains(" {run.bench.name(row)} at tick"))
}

fn dropped_in(run: Run, row: Size, is_signal: Bool) -> List<Event> {
  trace.drops(run)
    .filter(drop => drop.row == row and (drop.reason == :stop_signal) == is_signal)
    .filter_map(drop => run.event(drop.event))
}

fn waiting_in(run: Run, row: Size) -> List<Event> {
  run.lanes[row][run.bench.length].held.filter(held => not held.is_used).map(held => held.event)
}

test "an input is said to arrive, stop, be dropped or wait just where its value does" (
  guarded: Guarded,
) {
  run = Run(guarded.bench())
  (rows, drawn) = (run.bench.row_numbers(), layout.lay_out(run))
  for marble in drawn[0].marbles + drawn[1].marbles {
    (input, value) = (marble.event, marble.event.value)
    if run.bench.outputs().has(input.id.row) { continue }
    reached = run.bench.outputs().filter(row => shows(run.events(row), value))
    stopped = rows.filter(row => shows(dropped_in(run, row, true), value))
    waiting = rows.filter(row => shows(waiting_in(run, row), value))
    expect rows_in(run, input, "Reaches") == reached
    expect rows_in(run, input, "Stops") == stopped
    expect rows_in(run, input, "Still waiting in") == waiting
    expect rows_in(run, input, "Dropped by")
      == rows.filter(row => shows(dropped_in(run, row, false), value))
    expect marble.has_vanished == (reached + stopped + waiting).is_empty()
  }
}

fn result_of(bench: Bench, streams: [model.Stream], value: Str) -> Result {
  carriers = streams
    .flat_map(stream => stream.events)
    .filter(event => event.value.contains(value))
    .map(event => event.id)

  Result {
    reaches: bench.outputs().filter(row => shows(streams[row].events, value)),
    dropped_by: bench.row_numbers()
      .filter(row => streams[row].lost.any(loss => carriers.has(loss.event))),
  }
}

test "the warning names an input just if its value goes elsewhere at the exact times" (
  guarded: Guarded,
) {
  bench = guarded.bench()
  rounded = model.streams_of(bench.rows)
  fine = model.streams_of(exact.in_millis(bench, guarded.timed.grain.tick_length))
  named = rounding.warning_for(bench)?.inputs else []
  for mark in marks.all(bench) {
    value = marks.get(bench, mark)?.value else panic("there's no such mark")
    (by_ticks, exactly) = (result_of(bench, rounded, value), result_of(bench, fine, value))
    told = named.filter(input => input.mark == mark).map(input => (input.by_ticks, input.exactly))
    expect told == if by_ticks == exactly { [] } else { [(by_ticks, exactly)] }
  }
}
