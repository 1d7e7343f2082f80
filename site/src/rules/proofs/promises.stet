// The lemmas behind the rules in promises.stet. None of this is run.
part of promises

spec fn start_of(run: Run, row: Size, tick: Size) -> Beat {
  require row < run.lanes.size and tick <= run.bench.length

  if tick > 0 { return run.lanes[row][tick - 1].next() }
  if run.bench.step(row) is some(step) { first_beat(step, row) } else { Beat(row) }
}

spec fn feed_of(run: Run, source: Size?, tick: Size) -> Feed {
  require (source else 0) < run.lanes.size and tick <= run.bench.length

  row = source else return Feed {}
  Feed { events: run.lanes[row][tick].sent, is_finished: run.lanes[row][tick].is_finished() }
}

// What `play_tick` claims of its feeds, said of the rows that they come from.
proof fn gets_only_what_is_sent(run: Run, row: Size, step: Step, tick: Size) {
  require run.bench.step(row) == step and tick <= run.bench.length

  spec start = start_of(run, row, tick)
  spec now = run.lanes[row][tick]
  spec sent = sent_by(run, step.first, tick) + sent_by(run, step.second, tick)
  claim every id: EventId {
    if now.mentions(id) { start.mentions(id) or sent.any(event => event.id == id) }
  }

  claim every id: EventId {
    beat.gains_at_most(start, now, id, sent.count(event => event.id == id))
  }
}

// In the tick that an event reaches a step, and in each that it has waited for, it's used, dropped
// or kept waiting.
pub proof fn is_accounted_for(run: Run, row: Size, id: EventId, tick: Size) {
  require run.is_offered(id, row) and id.tick <= tick <= run.bench.length
  require tick == id.tick or run.lanes[row][tick - 1].is_waiting(id)
  claim run.lanes[row][tick].accounts_for(id)

  prove run.lanes[id.row][id.tick].sent[id.turn].id == id
}

// An event's count of fates in a step grows only in the tick that it's sent, and then by one at
// most.
proof fn arrives_once(run: Run, row: Size, id: EventId, tick: Size) {
  require run.is_offered(id, row) and tick <= run.bench.length

  spec start = start_of(run, row, tick)
  claim beat.gains_at_most(start, run.lanes[row][tick], id, Int(tick == id.tick))

  if run.bench.step(row) is some(step) {
    // This step makes the search short.
    gets_only_what_is_sent(run, row, step, tick)
    is_sent_once(run.lanes[step.first][tick], id)
    if step.second is some(second) { is_sent_once(run.lanes[second][tick], id) }
  }
}

proof fn is_sent_once(source: Beat, id: EventId) {
  claim source.sent.count(event => event.id == id)
    <= Int(id.row == source.row and id.tick == source.tick)

  prove every turns in 0..=source.sent.size {
    source.sent[..turns].count(event => event.id == id)
      <= Int(id.row == source.row and id.tick == source.tick and id.turn < turns)
  }
}

// A step only ever has events that its sources have already sent.
proof fn mentions_are_real(run: Run, row: Size, tick: Size) {
  require run.bench.step(row) is not none and tick <= run.bench.length
  decreases tick
  claim every id: EventId {
    if run.lanes[row][tick].mentions(id) { run.is_offered(id, row) and id.tick <= tick }
  }

  if tick > 0 { mentions_are_real(run, row, tick - 1) }
  if run.bench.step(row) is some(step) {
    // This step makes the search short.
    gets_only_what_is_sent(run, row, step, tick)
  }
}

// What `passes_until_due` says of one tick, said of a run.
proof fn passes_in_a_run(run: Run, row: Size, step: Step, tick: Size, last: EventId?, since: Size) {
  require run.bench.step(row) == step and step.operation == :timeout and tick <= run.bench.length
  require is_watching(start_of(run, row, tick), step, last, since) and tick < since + step.amount

  spec (start, feed) = (start_of(run, row, tick), feed_of(run, step.first, tick))
  claim ticks.has_passed_all(step, feed, run.lanes[row][tick], last, since)

  prove step.second is none
  prove play_tick(step, start, feed, Feed {}) returns _
  prove play_tick(step, start, feed, Feed {}) == run.lanes[row][tick]
  ticks.passes_until_due(step, start, feed, last, since)
}
