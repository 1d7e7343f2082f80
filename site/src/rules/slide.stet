// How far a placed event can slide before the output changes. The bench is simply played again with
// the event at each tick, so this is right for any stack of operations.
import ./bench { Bench, Problem }
import ./marks { MarkId }
import ./run { Run }

// What can be seen of one output row. It leaves out which inputs caused each event.
pub data Output { row: Size, values: List<Text>, ticks: List<Size>, end: Size? }

pub type Outcome = List<Output>

pub fn outcome_of(run: Run) -> Outcome {
  run.bench.outputs().map(row => {
    events = run.events(row)
    Output {
      row,
      values: events.map(event => event.value),
      ticks: events.map(event => event.id.tick),
      end: run.lanes[row][run.bench.length].ending?.tick,
    }
  })
}

// The outcome with the event at tick 0, at tick 1, and so on to the end of its track.
pub fn outcomes(bench: Bench, mark: MarkId) -> List<Outcome> fails Problem {
  var found = List<Outcome>()
  for tick in 0..marks.last_tick(bench, mark.row) + 1 {
    found.push(outcome_of(Run(marks.moved(bench, mark, tick))))
  }

  found
}

// How one outcome differs from another. One that's `retimed` has the same values in the same order.
type Change = same | retimed | different

// Whether every output sends the same values in the same order, at whatever ticks.
spec fn have_same_values(one: [Output], other: [Output]) -> Bool {
  one.size == other.size and every at, output in one { output.values == other[at].values }
}

fn change_between(one: Outcome, other: Outcome) -> Change {
  claim (result == :same) == (one == other)
  claim (result != :different) == have_same_values(one, other)

  if one == other { return :same }
  if one.map(output => output.values) == other.map(output => output.values) { return :retimed }
  :different
}

// The ticks from `from` to `to`, with both included.
pub data Span { from: Size, to: Size }

pub data Slide {
  // How far it can go with no change at all.
  same: Span,
  // How far it can go with a change only to the output's timing.
  same_values: Span,
}

pub fn slide_from(outcomes: [Outcome], tick: Size) -> Slide {
  require tick < outcomes.size

  // The output is the same all through the span, and one tick further either way it isn't.
  claim result.same.from <= tick <= result.same.to < outcomes.size
  claim every at in result.same.from..=result.same.to { outcomes[at] == outcomes[tick] }
  claim result.same.from == 0 or outcomes[result.same.from - 1] != outcomes[tick]
  claim result.same.to + 1 == outcomes.size or outcomes[result.same.to + 1] != outcomes[tick]

  // The same goes for the values alone, in the wider span.
  claim result.same_values.from <= result.same.from
  claim result.same.to <= result.same_values.to < outcomes.size
  claim every at in result.same_values.from..=result.same_values.to {
    have_same_values(outcomes[tick], outcomes[at])
  }

  claim result.same_values.from == 0
    or not have_same_values(outcomes[tick], outcomes[result.same_values.from - 1])
  claim result.same_values.to + 1 == outcomes.size
    or not have_same_values(outcomes[tick], outcomes[result.same_values.to + 1])

  changes = outcomes.map(outcome => change_between(outcomes[tick], outcome))
  same = span_around(changes.map(change => change == :same), tick)
  same_values = span_around(changes.map(change => change != :different), tick)
  Slide { same, same_values }
}

fn span_around(is_allowed: [Bool], tick: Size) -> Span {
  var from = tick, to = tick
  while from > 0 and is_allowed[from - 1] { from -= 1 }
  while to + 1 < is_allowed.size and is_allowed[to + 1] { to += 1 }
  Span { from, to }
}
