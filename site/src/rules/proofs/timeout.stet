// What a timeout does within one tick. None of this is run.
part of tick

// Whether a step is open with one timer, set at `start`, and remembers just the `last` event.
pub spec fn is_watching(now: Beat, step: Step, last: EventId?, start: Int) -> Bool {
  not now.is_finished()
    and now.timers.size == 1
    and now.timers[0].start == start
    and now.timers[0].due == start + step.amount
    and remembers_just(now, last)
}

spec fn remembers_just(now: Beat, last: EventId?) -> Bool {
  id = last else return now.held.is_empty()
  now.held.size == 1 and now.held[0].event.id == id and now.held[0].is_used
}

pub spec fn is_passed_on(sent: Event, arrival: Event) -> Bool {
  sent.value == arrival.value and sent.causes == [arrival.id] and sent.silence is none
}

// Whether a step has finished, and sent just a "timeout" that leads back to the `last` event, or
// nothing if there was none.
pub spec fn has_given_up(now: Beat, last: EventId?, ticks: Int) -> Bool {
  id = last else return now.is_finished() and now.sent.is_empty()
  now.is_finished()
    and now.sent.size == 1
    and now.sent[0].value == "timeout"
    and now.sent[0].silence == ticks
    and now.sent[0].causes == [id]
}

// Only a timeout times out. It does that if its first cue is a timer, and passes on every event if
// there's no timer among them.
spec fn has_kept_watch(step: Step, before: Beat, after: Beat, cues: [Cue]) -> Bool {
  if step.operation != :timeout { return before.has_timed_out() or not after.has_timed_out() }
  if cues.is_empty() { return after == before }
  if before.is_finished() or any held in before.held { not held.is_used } { return true }
  if cues[0] is :timer(wait) {
    if before.held.is_empty() { return after.is_finished() and after.sent == before.sent }
    return after.is_finished()
      and after.sent.size == before.sent.size + 1
      and after.sent[before.sent.size].value == "timeout"
      and after.sent[before.sent.size].silence == wait.due - wait.start
      and after.sent[before.sent.size].causes == before.held.map(held => held.event.id)
  }

  if any cue in cues { cue is :timer(_) } { return true }
  after.dropped == before.dropped
    and after.sent.size == before.sent.size + cues.size
    and after.sent[..before.sent.size] == before.sent
    and (every at, cue in cues {
      cue is :arrival(_, event) and is_passed_on(after.sent[before.sent.size + at], event)
    })
    and cues[cues.size - 1] is :arrival(_, last)
    and is_watching(after, step, last.id, after.tick)
}

pub proof fn only_timeouts_time_out(step: Step, start: Beat, first: Feed, second: Feed) {
  require step.operation != :timeout and start.sent.is_empty()
  claim if play_tick(step, start, first, second) returns now { not now.has_timed_out() }
}

pub proof fn gives_up_when_due(step: Step, start: Beat, source: Feed, last: EventId?, since: Size) {
  require step.operation == :timeout and start.sent.is_empty()
  require is_watching(start, step, last, since) and start.tick == since + step.amount
  claim if play_tick(step, start, source, Feed {}) returns now {
    has_given_up(now, last, step.amount)
  }
}

pub proof fn passes_until_due(step: Step, start: Beat, source: Feed, last: EventId?, since: Size) {
  require step.operation == :timeout and start.sent.is_empty() and start.dropped.is_empty()
  require is_watching(start, step, last, since) and start.tick < since + step.amount
  claim if play_tick(step, start, source, Feed {}) returns now {
    has_passed_all(step, source, now, last, since)
  }
}

pub spec fn has_passed_all(
  step: Step,
  source: Feed,
  now: Beat,
  last: EventId?,
  since: Int,
) -> Bool {
  now.dropped.is_empty()
    and now.sent.size == source.events.size
    and (every at, event in source.events { is_passed_on(now.sent[at], event) })
    and now.is_finished() == source.is_finished
    and if not source.is_finished {
      if source.events.last() is some(event) {
        is_watching(now, step, event.id, now.tick)
      } else {
        is_watching(now, step, last, since)
      }
    }
}
