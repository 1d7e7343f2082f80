// Sums up a step's Beats as stretches of time: how long each event stayed, and each timer ran.
import ./beat { Timer }
import ./event { Drop, EventId }
import ./run { Run }
import ./trace

// An event's time in a step, from the tick that it arrived to the last in which it mattered.
pub data Stay { event: EventId, until: Size, effects: List<EventId>, drop: Drop? }

// `until` is earlier than the timer was due if it was canceled, or the timeline ended first.
pub data TimerRun { timer: Timer, until: Size }

// These are in the order that the events arrived.
pub fn stays_in(run: Run, row: Size) -> List<Stay> {
  sent = run.events(row)
  var found = List<Stay>()
  for id in arrivals(run, row) {
    if not run.is_offered(id, row) { panic("a step handled an event that it doesn't read") }
    effects = sent.filter(event => event.causes.has(id)).map(event => event.id)
    found.push(match trace.fate_in(run, row, id) {
      :used(first) => Stay {
        event: id,
        until: (effects.last() else first).tick,
        effects,
        drop: none,
      }
      :dropped(drop) => Stay { event: id, until: drop.tick, effects, drop }
      :waiting => Stay { event: id, until: run.bench.length, effects, drop: none }
    })
  }

  found
}

fn arrivals(run: Run, row: Size) -> List<EventId> {
  var found = List<EventId>()
  for beat in run.lanes[row] {
    for entry in beat.journal {
      if entry is :handled(:arrival(_, event)) { found.push(event.id) }
    }
  }

  found
}

// A timer that's set and canceled within one tick never ran, and is left out.
pub fn timers_in(run: Run, row: Size) -> List<TimerRun> {
  var ends = Map<Timer, Size>()
  for beat in run.lanes[row] {
    for timer in beat.timers { ends[timer] = min(beat.tick + 1, run.bench.length) }
  }

  ends.map((timer, until) => TimerRun { timer, until })
}
