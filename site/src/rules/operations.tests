// Compares every operation with the plain model in model.tests, at every tick.
import ./bench { Bench }
import ./helpers { Sketch, TrackSketch, Wait }
import ./model { Loss, Sending, Stream }
import ./moment
import ./run { Run }
import ./stays
import ./step { Operation }

fn stream_of(run: Run, source: Size?) -> Stream {
  row = source else return Stream {}
  Stream { events: run.events(row), end: run.lanes[row][run.bench.length].ending?.tick }
}

fn expect_as_modeled(run: Run, row: Size) {
  step = run.bench.step(row) else return
  (first, second) = (stream_of(run, step.first), stream_of(run, step.second))
  account = model.account_of(step, row, first, second)
  for tick, beat in run.lanes[row] {
    sent = beat.sent.map(it => Sending {
      tick: it.id.tick,
      value: it.value,
      causes: it.causes,
      silence: it.silence,
    })

    lost = beat.dropped.map(it => {
      Loss { event: it.event, tick: it.tick, reason: it.reason, culprit: it.culprit }
    })

    expect sent == account.sent.filter(sending => sending.tick == tick)
    expect lost == account.lost.filter(loss => loss.tick == tick)
    expect beat.timers == account.timers_after(tick)
    expect beat.held == account.held_after(step, first, second, tick)
    expect beat.ending == if account.is_finished_by(tick) { account.ending } else { none }

    // Scrubbing shows each of those timers, beside its owner, and each of those events once.
    shown = moment.holdings(run, row, tick)
    in_hand =
      Set.of(beat.held.map(held => some(held.event.id)) + beat.timers.map(timer => timer.owner))
    expect shown.filter_map(holding => holding.timer) == beat.timers
    expect shown.all(holding => holding.timer is none or holding.timer?.owner == holding.event)
    expect shown.size == in_hand.size and Set.of(shown.map(holding => holding.event)) == in_hand
  }

  // The board has a bar for each timer that outlasts the tick that it was set in.
  length = run.bench.length
  drawn = account.countdowns.filter(it => it.timer.start < min(it.until, length + 1))
  expect stays.timers_in(run, row).map(bar => (bar.timer, Int(bar.until)))
    == drawn.map(it => (it.timer, min(it.until, length)))
}

test "every step in a stack sends, drops, holds and finishes as the model says" (sketch: Sketch) {
  run = Run(sketch.bench())
  for row in run.bench.row_numbers() { expect_as_modeled(run, row) }
}

// Little gets down to the steps at the bottom of a stack, so this puts each one right under the
// tracks. The shorter timeline ends while timers are still pending.
test "each operation on its own does as the model says" (
  tracks: (TrackSketch, TrackSketch),
  amounts: (Wait, Wait?),
) {
  for operation in Operation.all {
    bench = Sketch.of_one_step(tracks, operation, amounts).bench()
    expect bench.step(2)?.operation == operation
    for length in [12, 24] { expect_as_modeled(Run(Bench("", "", length, bench.rows)), 2) }
  }
}
