// Takes one step through one tick, in the bench's one order.
import ./beat { Beat, Cue }
import ./event { Event, EventId }
import ./operations
import ./step { Step }

part proofs/timeout

// All that a step is shown of a source, which is what that did in the current tick.
pub data Feed { events: List<Event> = [], is_finished: Bool = false }

pub fn Feed.has(self, id: EventId) -> Bool { @events.any(event => event.id == id) }

pub spec fn Feed.times_sent(self, id: EventId) -> Int { @events.count(event => event.id == id) }

pub fn play_tick(step: Step, start: Beat, first: Feed, second: Feed) -> Beat {
  // The stated order: the timers that are due, in the order that they were set, then the first
  // source's events, and then the second's.
  claim result.cues()
    == start.cues()
      + start.timers.filter(timer => timer.due == start.tick).map(timer => Cue.timer(timer))
      + first.events.map(event => Cue.arrival(:first, event))
      + second.events.map(event => Cue.arrival(:second, event))

  // If this is the tick that it ends in, it finishes once, after all of those.
  spec ends_now = result.is_finished() and not start.is_finished()
  claim result.times_finished() == start.times_finished() + Int(ends_now)
  claim if ends_now { result.journal.last() is some(:finished) }

  // Whatever was waiting or has arrived is now sent, dropped or still waiting.
  claim beat.loses_nothing(start, result)
  claim every id: EventId {
    if first.has(id) or second.has(id) { result.accounts_for(id) }
  }

  // Nothing comes from nowhere.
  claim every id: EventId {
    if result.mentions(id) { start.mentions(id) or first.has(id) or second.has(id) }
  }

  // Each arrival leads to one fate at most.
  claim every id: EventId {
    beat.gains_at_most(start, result, id, first.times_sent(id) + second.times_sent(id))
  }

  // It doesn't stay open once its work is over, and with nothing to do it does nothing.
  claim not has_yet_to_finish(result, step, first, second)
  claim if first.events.is_empty()
      and second.events.is_empty()
      and start.timers.all(timer => timer.due != start.tick)
      and not has_yet_to_finish(start, step, first, second) {
    result == start
  }

  var now = copy start
  handle_all(edit now, step, agenda(start, first, second))
  has_run_out = operations.has_run_out(now, step, first.is_finished, second.is_finished)
  if not start.is_finished() and (now.is_finished() or has_run_out) { now.finish() }
  now
}

pub spec fn has_yet_to_finish(now: Beat, step: Step, first: Feed, second: Feed) -> Bool {
  not now.is_finished() and operations.has_run_out(now, step, first.is_finished, second.is_finished)
}

fn agenda(start: Beat, first: Feed, second: Feed) -> List<Cue> {
  claim every id: EventId { brings(result, id) == (first.has(id) or second.has(id)) }
  claim every id: EventId {
    times_brought(result, id) == first.times_sent(id) + second.times_sent(id)
  }

  start.timers.filter(timer => timer.due == start.tick).map(timer => Cue.timer(timer))
    + first.events.map(event => Cue.arrival(:first, event))
    + second.events.map(event => Cue.arrival(:second, event))
}

spec fn brings(cues: [Cue], id: EventId) -> Bool {
  any cue in cues { cue.brings(id) }
}

spec fn times_brought(cues: [Cue], id: EventId) -> Int { cues.count(cue => cue.brings(id)) }

fn handle_all(edit now: Beat, step: Step, cues: [Cue]) {
  claim has_handled(old now, now, cues)
  claim if cues.is_empty() { now == old now }
  claim has_kept_watch(step, old now, now, cues)
  claim every id: EventId {
    beat.gains_at_most(old now, now, id, times_brought(cues, id))
  }

  spec before = now
  for at, cue in cues {
    invariant has_kept_watch(step, before, now, cues[..at])

    handle(edit now, step, cue)
  }
}

fn handle(edit now: Beat, step: Step, cue: Cue) {
  claim has_handled(old now, now, [cue])
  claim has_kept_watch(step, old now, now, [cue])
  claim every id: EventId { beat.gains_at_most(old now, now, id, Int(cue.brings(id))) }

  now.begin(cue)
  if now.is_finished() { return }
  match cue {
    :timer(timer) => operations.on_timer(edit now, step, timer)
    :arrival(side, event) => operations.on_arrival(edit now, step, side, event)
  }
}

spec fn has_handled(before: Beat, after: Beat, cues: [Cue]) -> Bool {
  after.cues() == before.cues() + cues
    and after.times_finished() == before.times_finished()
    and beat.loses_nothing(before, after)
    and (every id: EventId {
      if brings(cues, id) { after.accounts_for(id) }
    })
    and (every id: EventId {
      if after.mentions(id) { before.mentions(id) or brings(cues, id) }
    })
}
