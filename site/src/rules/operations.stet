// What each operation does at the start, when an event arrives, when a timer fires, and when its
// sources finish.
import ./beat { Beat, Timer, duplicates_nothing, invents_nothing, loses_nothing }
import ./event { Event, EventId, Side }
import ./step { Step }

pub const timeout_value = "timeout"

// A step, as its first tick begins.
pub fn first_beat(step: Step, row: Size) -> Beat {
  var beat = Beat(row)
  if step.operation == :timeout { beat.start_timer(none, step.amount) }
  beat
}

// The event that has arrived is already held, so an operation that does nothing keeps it waiting.
pub fn on_arrival(edit beat: Beat, step: Step, side: Side, event: Event) {
  proved require beat.is_waiting(event.id)
  claim loses_nothing(old beat, beat) and invents_nothing(old beat, beat)
  claim duplicates_nothing(old beat, beat)
  claim if not (old beat).has_timed_out() { not beat.has_timed_out() }
  claim if step.operation == :timeout { has_passed_and_restarted(old beat, beat, step, event) }

  match step.operation {
    :debounce => {
      beat.drop(others(beat, side, event), :superseded, culprit: event.id)
      restart_timer(edit beat, step, event)
    }
    :throttle => match beat.timers.first() {
      some(window) => beat.drop([event.id], :throttled, culprit: window.owner)
      none => pass_and_shut(edit beat, step, event)
    }
    :throttle_last => {
      beat.drop(others(beat, side, event), :superseded, culprit: event.id)
      if beat.timers.is_empty() { pass_and_shut(edit beat, step, event) }
    }
    :delay | :overlap => start_timer(edit beat, step, event)
    :batch => restart_timer(edit beat, step, event)
    :timeout => {
      // It remembers only the latest event, as the cause of any "timeout".
      beat.forget_used()
      beat.send(event.value, [event.id])
      restart_timer(edit beat, step, event)
    }
    :switch => {
      beat.drop(others(beat, side, event), :abandoned, culprit: event.id)
      restart_timer(edit beat, step, event)
    }
    :exhaust => match beat.timers.first() {
      some(request) => beat.drop([event.id], :busy, culprit: request.owner)
      none => start_timer(edit beat, step, event)
    }
    :queue => if beat.timers.is_empty() { start_timer(edit beat, step, event) }
    :distinct => skip_repeat(edit beat, event)
    :limit => {
      pass(edit beat, event)
      if beat.sent_count >= step.amount { beat.stop(cause: event.id) }
    }
    :merge => pass(edit beat, event)
    :combine => {
      beat.drop(others(beat, side, event), :superseded, culprit: event.id)
      send_pair(edit beat)
    }
    :zip => {
      send_pair(edit beat)
      beat.forget_used()
    }
    :sample => match side {
      :first => beat.drop(others(beat, side, event), :superseded, culprit: event.id)
      :second => take_sample(edit beat, event)
    }
    :until => match side {
      :first => pass(edit beat, event)
      :second => {
        beat.drop([event.id], :stop_signal)
        beat.stop(cause: event.id)
      }
    }
  }
}

spec fn has_passed_and_restarted(before: Beat, after: Beat, step: Step, event: Event) -> Bool {
  id = EventId { row: before.row, tick: before.tick, turn: before.sent.size }
  waiting = before.held.filter(held => not held.is_used)
  after.sent == before.sent + [Event { id, value: event.value, causes: [event.id] }]
    and after.dropped == before.dropped
    and not after.is_finished()
    and after.timers.size == 1
    and after.timers[0].start == before.tick
    and after.timers[0].due == before.tick + step.amount
    and if waiting.size == 1 {
      after.held.size == 1 and after.held[0].event.id == event.id and after.held[0].is_used
    }
}

pub fn on_timer(edit beat: Beat, step: Step, timer: Timer) {
  claim loses_nothing(old beat, beat) and invents_nothing(old beat, beat)
  claim duplicates_nothing(old beat, beat)
  claim if step.operation != :timeout and not (old beat).has_timed_out() {
    not beat.has_timed_out()
  }

  match step.operation {
    :batch => send_batch(edit beat)
    :timeout => give_up(edit beat, timer)
    :throttle_last => if oldest(beat, :first) is some(last) { pass_and_shut(edit beat, step, last) }
    else => {
      // A throttle's timer has nothing to send, since its owner has already gone through.
      owner = beat.held.first_where(held => held.event.id == timer.owner)?.event
      if owner is some(event) { pass(edit beat, event) }
      if step.operation == :queue and oldest(beat, :first) is some(next) {
        start_timer(edit beat, step, next)
      }
    }
  }
}

// Whether the step's work is over, given which of its sources have finished.
pub fn has_run_out(beat: Beat, step: Step, is_first_done: Bool, is_second_done: Bool) -> Bool {
  match step.operation {
    :timeout => is_first_done
    :merge | :combine => is_first_done and is_second_done
    :zip => (is_first_done and oldest(beat, :first) is none)
      or (is_second_done and oldest(beat, :second) is none)
    else => is_first_done and (beat.timers.is_empty() or beat.held.is_empty())
  }
}

// The event that has been held for longest, of those from one source.
fn oldest(beat: Beat, side: Side) -> Event? {
  beat.held.first_where(held => held.side == side)?.event
}

// The other held events that came from the same source as this one.
fn others(beat: Beat, side: Side, event: Event) -> List<EventId> {
  beat.held
    .filter(held => held.side == side and held.event.id != event.id)
    .map(held => held.event.id)
}

fn pass(edit beat: Beat, event: Event) {
  proved require beat.holds(event.id)

  beat.send(event.value, [event.id])
  beat.forget_used()
}

fn pass_and_shut(edit beat: Beat, step: Step, event: Event) {
  proved require beat.holds(event.id)

  pass(edit beat, event)
  start_timer(edit beat, step, event)
}

fn start_timer(edit beat: Beat, step: Step, event: Event) {
  takes_other = step.operation.setting == :latencies and beat.timer_count % 2 == 1
  other = step.other_amount else step.amount
  beat.start_timer(event.id, if takes_other { other } else { step.amount })
}

fn restart_timer(edit beat: Beat, step: Step, event: Event) {
  beat.cancel_timers()
  start_timer(edit beat, step, event)
}

fn skip_repeat(edit beat: Beat, event: Event) {
  proved require beat.is_waiting(event.id)

  last = beat.held.first_where(held => held.is_used)?.event
  if last is some(same) and same.value == event.value {
    beat.drop([event.id], :repeated, culprit: same.id)
  } else {
    beat.forget_used()
    beat.send(event.value, [event.id])
  }
}

fn send_pair(edit beat: Beat) {
  first = oldest(beat, :first) else return
  second = oldest(beat, :second) else return
  beat.send("{first.value}+{second.value}", [first.id, second.id])
}

fn send_batch(edit beat: Beat) {
  if beat.held.is_empty() { return }
  values = beat.held.map(held => held.event.value).join(",")
  beat.send("[{values}]", beat.held.map(held => held.event.id))
  beat.forget_used()
}

// If nothing has come, no input could be the cause of a "timeout", so the step only finishes.
fn give_up(edit beat: Beat, wait: Timer) {
  if beat.held.is_empty() {
    beat.stop()
  } else {
    beat.send(timeout_value, beat.held.map(held => held.event.id), silence: wait.due - wait.start)
    beat.stop(cause: beat.sent.last()?.id)
  }
}

fn take_sample(edit beat: Beat, signal: Event) {
  proved require beat.holds(signal.id)

  if oldest(beat, :first) is some(latest) {
    beat.send(latest.value, [signal.id, latest.id])
    beat.forget_used()
  } else {
    beat.drop([signal.id], :unpaired)
  }
}
