// How far a placed event can slide before the output changes. The bench is simply played again with
// the event at each tick, so this is right for any stack of operations.
import ./beat { Beat }
import ./bench { Bench, Problem, Row, Track }
import ./exact { have_same_ticks }
import ./marks { MarkId }
import ./playout
import ./run { Lane, is_played_out, values_at }

part proofs/slide

// What can be seen of one output row. It leaves out which inputs caused each event.
pub data Output { row: Size, values: List<Text>, ticks: List<Size>, end: Size? }

pub type Outcome = List<Output>

pub fn outcome_of(bench: Bench) -> Outcome {
  // It has just the rows that no step reads, and all that each of them sends.
  claim every row in 0..bench.rows.size {
    result.any(output => output.row == row) == not is_read(bench, row)
  }

  claim every lanes: List<Lane> {
    if is_played_out(bench.rows, lanes) {
      every output in result { output.row < lanes.size and shows(output, lanes[output.row]) }
    }
  }

  // The bands go by ticks, so the exact times can't come into it.
  rows = exact.in_ticks(bench.rows)
  proof same_ticks_play_alike(bench.rows, rows)
  streams = playout.streams_of(rows)
  bench.outputs().map(row => {
    Output {
      row,
      values: streams[row].events.map(event => event.value),
      ticks: streams[row].events.map(event => event.id.tick),
      end: streams[row].end,
    }
  })
}

pub spec fn is_read(bench: Bench, source: Int) -> Bool {
  any row in bench.rows {
    row.body is :step(step) and (step.first == source or step.second == source)
  }
}

spec fn shows(output: Output, lane: [Beat]) -> Bool {
  sent = lane.flat_map(beat => beat.sent)
  output.values == sent.map(event => event.value)
    and output.ticks == sent.map(event => event.id.tick)
    and output.end == lane.last()?.ending?.tick
}

// The outcome with the event at tick 0, at tick 1, and so on to the end of its track.
pub fn outcomes(bench: Bench, mark: MarkId) -> List<Outcome> fails Problem {
  claim if succeeds and bench.track(mark.row) is some(track) {
    result.size == (track.end else bench.length) + 1
  }

  claim if succeeds {
    every tick, outcome in result { is_outcome_at(bench, mark, tick, outcome) }
  }

  var found = List<Outcome>()
  for tick in 0..marks.last_tick(bench, mark.row) + 1 {
    found.push(outcome_of(marks.moved(bench, mark, tick)))
  }

  found
}

// Whether this is what the bench gives with the event moved to `tick`.
spec fn is_outcome_at(bench: Bench, mark: MarkId, tick: Int, outcome: Outcome) -> Bool {
  any moved: Bench {
    marks.is_moved(bench, moved, mark, tick)
      and outcome_of(moved) returns _
      and outcome_of(moved) == outcome
  }
}

proof fn moves_are_alike(one: Bench, other: Bench, mark: MarkId, tick: Int) {
  require one.rows == other.rows
  claim every a: Bench, b: Bench {
    if marks.is_moved(one, a, mark, tick) and marks.is_moved(other, b, mark, tick) {
      have_same_ticks(a.rows, b.rows)
    }
  }
}

proof fn rows_settle_the_outcome() {
  claim every a: Bench, b: Bench {
    if have_same_ticks(a.rows, b.rows)
        and outcome_of(a) returns one
        and outcome_of(b) returns other {
      one == other
    }
  } by {
    if have_same_ticks(a.rows, b.rows) { same_ticks_forget_alike(a, b) }
  }
}

// How one outcome differs from another. One that's `retimed` differs only in its ticks.
type Change = same | retimed | different

// Whether every output sends the same values in the same order, and then finishes in both or in
// neither, at whatever ticks.
spec fn agree_but_for_timing(one: [Output], other: [Output]) -> Bool {
  one.size == other.size and every at, output in one {
    output.values == other[at].values and (output.end is none) == (other[at].end is none)
  }
}

fn change_between(one: Outcome, other: Outcome) -> Change {
  claim (result == :same) == (one == other)
  claim (result != :different) == agree_but_for_timing(one, other)

  if one == other { return :same }
  if one.map(untimed) == other.map(untimed) { :retimed } else { :different }
}

// An output's values, and whether it finishes.
fn untimed(output: Output) -> (List<Text>, Bool) { (output.values, output.end is not none) }

// The ticks from `from` to `to`, with both included.
pub data Span { from: Size, to: Size }

pub data Slide {
  // How far it can go with no change at all.
  same: Span,
  // How far it can go with a change only to the output's timing.
  retimed: Span,
}

pub fn slide_from(outcomes: [Outcome], tick: Size) -> Slide {
  require tick < outcomes.size

  // The output is the same all through the span, and one tick further either way it isn't.
  claim result.same.from <= tick <= result.same.to < outcomes.size
  claim every at in result.same.from..=result.same.to { outcomes[at] == outcomes[tick] }
  claim result.same.from == 0 or outcomes[result.same.from - 1] != outcomes[tick]
  claim result.same.to + 1 == outcomes.size or outcomes[result.same.to + 1] != outcomes[tick]

  // The same goes for all but the timing, in the wider span.
  claim result.retimed.from <= result.same.from
  claim result.same.to <= result.retimed.to < outcomes.size
  claim every at in result.retimed.from..=result.retimed.to {
    agree_but_for_timing(outcomes[tick], outcomes[at])
  }

  claim result.retimed.from == 0
    or not agree_but_for_timing(outcomes[tick], outcomes[result.retimed.from - 1])
  claim result.retimed.to + 1 == outcomes.size
    or not agree_but_for_timing(outcomes[tick], outcomes[result.retimed.to + 1])

  changes = outcomes.map(outcome => change_between(outcomes[tick], outcome))
  same = span_around(changes.map(change => change == :same), tick)
  retimed = span_around(changes.map(change => change != :different), tick)
  Slide { same, retimed }
}

fn span_around(is_allowed: [Bool], tick: Size) -> Span {
  var from = tick, to = tick
  while from > 0 and is_allowed[from - 1] { from -= 1 }
  while to + 1 < is_allowed.size and is_allowed[to + 1] { to += 1 }
  Span { from, to }
}

// The bands tell the truth about real benches. `now` has the event at tick `from`, and `then` is
// the same bench with it at `to`. The page works out the outcomes from a third, with it at tick 0.
pub proof fn bands_are_exact(
  now: Bench,
  then: Bench,
  rewound: Bench,
  mark: MarkId,
  from: Size,
  to: Size,
) {
  require marks.event_of(now, mark)?.tick == from
  require marks.is_moved(now, then, mark, to)
  require marks.is_moved(now, rewound, mark, 0)
  claim if outcomes(rewound, mark) returns found
      and outcome_of(now) returns before
      and outcome_of(then) returns after {
    from < found.size
      and foretells(slide_from(found, from).same, to, before == after)
      and foretells(slide_from(found, from).retimed, to, agree_but_for_timing(before, after))
  }

  prove marks.is_moved(rewound, now, mark, from)
  prove marks.is_moved(rewound, then, mark, to)

  moves_are_alike(rewound, rewound, mark, from)
  moves_are_alike(rewound, rewound, mark, to)
  rows_settle_the_outcome()
}

// Nothing changes within a band, and something does one tick past either end.
spec fn foretells(band: Span, tick: Int, is_unchanged: Bool) -> Bool {
  if band.from <= tick <= band.to { return is_unchanged }
  if tick == band.from - 1 or tick == band.to + 1 { return not is_unchanged }
  true
}

// The length of the timeline only limits where an event can go. Wherever it can go on both of two
// timelines, the bands are given the same outcome to compare.
pub proof fn length_changes_nothing(one: Bench, other: Bench, mark: MarkId, tick: Size) {
  require one.rows == other.rows
  claim if outcomes(one, mark) returns these and outcomes(other, mark) returns those {
    if tick < these.size and tick < those.size { these[tick] == those[tick] }
  }

  moves_are_alike(one, other, mark, tick)
  rows_settle_the_outcome()
}
