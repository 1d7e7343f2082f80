// The bench's rules, stated for whole runs. Nothing here is run. It's all proved, for every bench.
//
// Each `pub proof fn` is a rule, which is stated by its `require` and `claim` lines. The
// definitions that it uses follow it, and the lemmas are in proofs/promises.stet.
import ./beat { Beat, Cue }
import ./bench { Bench, Body, Track }
import ./event { Event, EventId }
import ./operations { first_beat }
import ./run { Run, values_at }
import ./step { Step }
import ./tick as ticks { Feed, has_given_up, is_passed_on, is_watching, play_tick }

part proofs/promises

// No output depends on an event that comes later. Whatever is added, moved or removed after `now`,
// every row sends, drops and holds just the same until then.
pub proof fn later_events_change_nothing(a: Run, b: Run, now: Size, row: Size, tick: Size) {
  require agree_until(a.bench, b.bench, now) and row < a.lanes.size and tick <= now
  decreases row + tick
  claim a.lanes[row][tick] == b.lanes[row][tick]

  if a.bench.rows[row].body is :track(one) and b.bench.rows[row].body is :track(other) {
    prove placed_at(one, tick) == placed_at(other, tick)
    prove values_at(one, tick) == values_at(other, tick)
  }

  if a.bench.rows[row].body is :step(step) {
    if tick > 0 { later_events_change_nothing(a, b, now, row, tick - 1) }
    later_events_change_nothing(a, b, now, step.first, tick)
    if step.second is some(second) { later_events_change_nothing(a, b, now, second, tick) }
  }
}

// Whether two benches have the same steps, and their tracks do the same up to and including `now`.
spec fn agree_until(a: Bench, b: Bench, now: Size) -> Bool {
  a.rows.size == b.rows.size
    and now <= a.length
    and now <= b.length
    and every row in 0..a.rows.size { bodies_agree(a.rows[row].body, b.rows[row].body, now) }
}

spec fn bodies_agree(a: Body, b: Body, now: Size) -> Bool {
  if a is :track(one) and b is :track(other) {
    (one.end == other.end or ((one.end else now + 1) > now and (other.end else now + 1) > now))
      and every tick in 0..=now { placed_at(one, tick) == placed_at(other, tick) }
  } else {
    a == b
  }
}

// A track sends just what was placed on it, in the order that it was placed, and finishes at its
// end.
pub proof fn tracks_keep_the_order(run: Run, row: Size, track: Track, tick: Size) {
  require run.bench.track(row) == track and tick <= run.bench.length

  spec now = run.lanes[row][tick]
  claim now.sent.map(event => event.value) == placed_at(track, tick)
  claim every event in now.sent { event.causes.is_empty() }
  claim now.is_finished() == (track.end is some(end) and end <= tick)
}

// This is kept apart from the code's `values_at`, so that a slip there can't weaken the rule.
spec fn placed_at(track: Track, tick: Int) -> [Text] {
  track.marks.filter(mark => mark.tick == tick).map(mark => mark.value)
}

// A step takes up its due timers, then all that its first source sends in this same tick, and then
// all that its second does. In the tick that it ends in, and no other, it finishes last.
pub proof fn steps_keep_the_order(run: Run, row: Size, step: Step, tick: Size) {
  require run.bench.step(row) == step and tick <= run.bench.length

  spec now = run.lanes[row][tick]
  claim now.cues()
    == due_timers(run, row, tick)
      + sent_by(run, step.first, tick).map(event => Cue.arrival(:first, event))
      + sent_by(run, step.second, tick).map(event => Cue.arrival(:second, event))

  spec ends_now = now.is_finished() and (tick == 0 or not run.lanes[row][tick - 1].is_finished())
  claim now.times_finished() == Int(ends_now)
  claim if ends_now { now.journal.last() is some(:finished) }

  prove every timer in first_beat(step, row).timers { timer.due > 0 }
  prove start_of(run, row, tick).timers
      .filter(timer => timer.due == tick)
      .map(timer => Cue.timer(timer))
    == due_timers(run, row, tick)
}

spec fn due_timers(run: Run, row: Size, tick: Size) -> [Cue] {
  require row < run.lanes.size and tick <= run.bench.length

  if tick == 0 { return [] }
  run.lanes[row][tick - 1].timers.filter(timer => timer.due == tick).map(timer => Cue.timer(timer))
}

spec fn sent_by(run: Run, source: Size?, tick: Size) -> [Event] {
  require (source else 0) < run.lanes.size and tick <= run.bench.length

  row = source else return []
  run.lanes[row][tick].sent
}

// From the tick that it reaches a step, an event has exactly one fate there, and before that it has
// none.
pub proof fn has_one_fate(run: Run, row: Size, id: EventId, tick: Size) {
  require run.is_offered(id, row) and tick <= run.bench.length
  decreases tick

  spec past = run.lanes[row][..tick + 1]
  claim fate_count(past, id) == Int(id.tick <= tick)
  claim if run.lanes[row][tick].remembers(id) { past.any(beat => beat.has_used(id)) }

  if tick > 0 { has_one_fate(run, row, id, tick - 1) }
  arrives_once(run, row, id, tick)
  if id.tick <= tick and (tick == id.tick or run.lanes[row][tick - 1].is_waiting(id)) {
    is_accounted_for(run, row, id, tick)
  }
}

// Each drop is a fate, and so is each place among those that are waiting. Being used is one fate,
// however many outputs the event is a part of.
spec fn fate_count(past: [Beat], id: EventId) -> Int {
  now = past.last() else return 0
  past.sum(beat => beat.times_dropped(id))
    + now.times_waiting(id)
    + Int(past.any(beat => beat.has_used(id)))
}

// A finished stream never emits again.
pub proof fn finished_stays_silent(run: Run, row: Size, end: Size, tick: Size) {
  require row < run.lanes.size and end < tick <= run.bench.length
  require run.lanes[row][end].is_finished()
  decreases tick
  claim run.lanes[row][tick].is_finished() and run.lanes[row][tick].sent.is_empty()

  if tick > end + 1 { finished_stays_silent(run, row, end, tick - 1) }
}

// Every output is traceable. It has a cause, and each cause is an event that one of the step's
// sources really sent, no later than it.
pub proof fn causes_are_real(run: Run, row: Size, tick: Size) {
  require run.bench.step(row) is not none and tick <= run.bench.length
  claim every event in run.lanes[row][tick].sent {
    not event.causes.is_empty()
      and every cause in event.causes { run.is_offered(cause, row) and cause.tick <= tick }
  }

  mentions_are_real(run, row, tick)
}

// Every event leads back to one that was placed on a track.
pub proof fn leads_back_to_an_input(run: Run, id: EventId) {
  require run.event(id) is not none
  decreases id.row

  spec origin = origin_of(run, id)
  claim run.event(origin) is not none and run.bench.track(origin.row) is not none

  if run.bench.step(id.row) is not none { causes_are_real(run, id.row, id.tick) }
  if run.event(id)?.causes.first() is some(cause) and cause.row < id.row {
    leads_back_to_an_input(run, cause)
  }
}

// Where the trail from an event ends, if it follows the first cause of each.
spec fn origin_of(run: Run, id: EventId) -> EventId {
  decreases id.row

  cause = run.event(id)?.causes.first() else return id
  if cause.row < id.row { origin_of(run, cause) } else { id }
}

// Until its wait runs out, a timeout passes on just what arrives, unchanged, in order and in the
// same tick, and finishes just if its source does. In the tick that the wait runs out, it
// finishes, and sends only "timeout", which leads back to the last event. If there was none, it
// sends nothing.
pub proof fn timeouts_keep_watch(run: Run, row: Size, step: Step, tick: Size) {
  require run.bench.step(row) == step and step.operation == :timeout and tick <= run.bench.length
  require tick == 0 or not run.lanes[row][tick - 1].is_finished()
  decreases tick

  spec (now, source) = (run.lanes[row][tick], run.lanes[step.first][tick])
  spec last = last_before(run, step.first, tick)
  spec since = last?.tick else 0
  claim if tick < since + step.amount {
    now.sent.size == source.sent.size
      and (every at, event in source.sent { is_passed_on(now.sent[at], event) })
      and now.dropped.is_empty()
      and now.is_finished() == source.is_finished()
  } else {
    tick == since + step.amount and has_given_up(now, last, step.amount)
  }

  spec latest = last_before(run, step.first, tick + 1)
  claim if not now.is_finished() {
    is_watching(now, step, latest, latest?.tick else 0)
      and tick < (latest?.tick else 0) + step.amount
  }

  if tick > 1 and run.lanes[row][tick - 2].is_finished() {
    finished_stays_silent(run, row, tick - 2, tick - 1)
  }

  if tick > 0 { timeouts_keep_watch(run, row, step, tick - 1) }
  spec start = start_of(run, row, tick)
  prove is_watching(start, step, last, since)
  if tick < since + step.amount {
    passes_in_a_run(run, row, step, tick, last, since)
  } else {
    ticks.gives_up_when_due(step, start, feed_of(run, step.first, tick), last, since)
  }
}

// No step gives up too soon. If it sends an event of its own, it's a timeout, and nothing has come
// for as long as its setting. That's its only event in this tick, and its last.
pub proof fn times_out_only_after_a_silence(run: Run, row: Size, step: Step, tick: Size) {
  require run.bench.step(row) == step and tick <= run.bench.length

  spec now = run.lanes[row][tick]
  claim if now.has_timed_out() {
    step.operation == :timeout
      and tick >= step.amount
      and is_silent(run, step.first, tick - step.amount + 1, tick)
      and now.sent.size == 1
      and every later in tick + 1..=run.bench.length { run.lanes[row][later].sent.is_empty() }
  }

  if step.operation != :timeout {
    spec (first, second) = (feed_of(run, step.first, tick), feed_of(run, step.second, tick))
    ticks.only_timeouts_time_out(step, start_of(run, row, tick), first, second)
  } else if tick > 0 and run.lanes[row][tick - 1].is_finished() {
    finished_stays_silent(run, row, tick - 1, tick)
  } else {
    timeouts_keep_watch(run, row, step, tick)
    prove every later in tick + 1..=run.bench.length {
      if now.is_finished() { run.lanes[row][later].sent.is_empty() }
    } by {
      if now.is_finished() { finished_stays_silent(run, row, tick, later) }
    }
  }
}

// Whether a row sends nothing in the ticks from `from` until just before `to`.
spec fn is_silent(run: Run, row: Size, from: Int, to: Size) -> Bool {
  require row < run.lanes.size and 0 <= from and to <= run.bench.length + 1

  every tick in from..to { run.lanes[row][tick].sent.is_empty() }
}

// The last event that a row sent before this tick.
spec fn last_before(run: Run, row: Size, tick: Size) -> EventId? {
  require row < run.lanes.size and tick <= run.bench.length + 1
  decreases tick
  claim if result is some(id) { id.tick < tick }
  claim is_silent(run, row, if result is some(id) { id.tick + 1 } else { 0 }, tick)

  if tick == 0 { return none }
  if run.lanes[row][tick - 1].sent.last() is some(event) { return event.id }
  last_before(run, row, tick - 1)
}
