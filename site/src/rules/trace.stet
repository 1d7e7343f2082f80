// Follows events through a run: back to what caused them, and on to what became of them.
import ./event { Drop, Event, EventId }
import ./promises
import ./run { Run }

// What one step did with an event. If it was used more than once, this has the first use.
pub type Fate = used(EventId) | dropped(Drop) | waiting

// No event vanishes. A step used it, or dropped it under its own name, or else hasn't finished and
// is still holding it when the timeline ends.
pub fn fate_in(run: Run, row: Size, id: EventId) -> Fate {
  proved require run.is_offered(id, row)
  claim match result {
    :used(effect) => effect.row == row and run.event(effect) is some(event) and event.causes.has(id)
    :dropped(drop) =>
      drop.event == id and drop.row == row and run.lanes[row][drop.tick].dropped.has(drop)
    :waiting => run.lanes[row][run.bench.length].is_waiting(id)
      and not run.lanes[row][run.bench.length].is_finished()
  }

  lane = run.lanes[row]
  for tick in id.tick..lane.size {
    // The loop only gets this far if the event was still waiting after the tick before.
    invariant tick == id.tick or lane[tick - 1].is_waiting(id)

    proof promises.is_accounted_for(run, row, id, tick)
    if lane[tick].sent.first_where(event => event.causes.has(id)) is some(effect) {
      return :used(effect.id)
    }

    if lane[tick].dropped.first_where(drop => drop.event == id) is some(drop) {
      return :dropped(drop)
    }
  }

  :waiting
}

// One event's visit to one step.
pub data Leg { event: Event, row: Size, fate: Fate }

// Every visit that an event made to a step, itself or as a part of a later event, from the top
// down.
pub fn journey(run: Run, id: EventId) -> List<Leg> {
  family = carriers(run, id)
  var legs = List<Leg>()
  for row in 0..run.lanes.size {
    for event in family {
      if run.is_offered(event.id, row) {
        legs.push(Leg { event, row, fate: fate_in(run, row, event.id) })
      }
    }
  }

  legs
}

// The event itself, and then all that it's a part of, from the top down. Its fate is theirs.
pub fn carriers(run: Run, id: EventId) -> List<Event> {
  following(run, id, event => event.carries_its_causes())
}

// The event itself, and then all that leads back to it, even by way of a "timeout".
pub fn descendants(run: Run, id: EventId) -> List<Event> { following(run, id, _ => true) }

fn following(run: Run, id: EventId, counts: fn(Event) -> Bool) -> List<Event> {
  var found: List<Event> = [run.event(id) else return []]
  var ids = Set.of([id])
  for row in id.row + 1..run.lanes.size {
    for event in run.events(row) {
      if counts(event) and event.causes.any(cause => ids.has(cause)) {
        ids.add(event.id)
        found.push(event)
      }
    }
  }

  found
}

// These events, and all that they lead back to.
pub fn with_ancestors(run: Run, ids: [EventId]) -> Set<EventId> { leading_to(events_of(run), ids) }

fn events_of(run: Run) -> List<Event> { run.bench.row_numbers().flat_map(row => run.events(row)) }

// The `ends` and all their parts, given all the events of every row, from the top down.
pub fn with_parts(events: [Event], ends: [EventId]) -> Set<EventId> {
  claim every id: EventId { result.has(id) == is_part_of(events, id, ends) }

  leading_to(events.filter(event => event.carries_its_causes()), ends)
}

fn leading_to(events: [Event], ends: [EventId]) -> Set<EventId> {
  claim every id: EventId { result.has(id) == leads_to(events, id, ends) }

  var found = Set.of(ends)
  for event in reverse events {
    if not found.has(event.id) { continue }
    for cause in event.causes { found.add(cause) }
  }

  found
}

// Whether an event is one of the `ends`, or a cause of an event that leads to one further down.
spec fn leads_to(events: [Event], id: EventId, ends: [EventId]) -> Bool {
  top = events.first() else return ends.has(id)
  leads_to(events[1..], id, ends) or (top.causes.has(id) and leads_to(events[1..], top.id, ends))
}

// Whether it leads to one of the `ends` without going from an event to the "timeout" after it.
pub spec fn is_part_of(events: [Event], id: EventId, ends: [EventId]) -> Bool {
  leads_to(events.filter(event => event.silence is none), id, ends)
}

// The events on the input tracks that caused this one, earliest first.
pub fn inputs_behind(run: Run, id: EventId) -> List<Event> {
  ancestry(run, id).filter(event => event.is_input())
}

// The same for the events that a step sent because nothing had come, which may include this one.
pub fn timeouts_behind(run: Run, id: EventId) -> List<Event> {
  ancestry(run, id).filter(event => event.silence is not none)
}

fn ancestry(run: Run, id: EventId) -> List<Event> {
  var found = List<Event>()
  for ancestor in with_ancestors(run, [id]) {
    if run.event(ancestor) is some(event) { found.push(event) }
  }

  found.sorted_by(event => (event.id.tick, event.id.row, event.id.turn))
}

// The events that haven't vanished. Each is a part of an output, of an event that's still waiting,
// or of a signal that stopped a stream.
pub fn survivors(run: Run) -> Set<EventId> {
  var ends = run.bench.outputs().flat_map(row => run.events(row).map(event => event.id))
  for row in run.bench.row_numbers() { ends.extend(run.still_waiting(row)) }
  ends.extend(drops(run).filter(drop => drop.reason == :stop_signal).map(drop => drop.event))
  with_parts(events_of(run), ends)
}

// Every drop in the run, by row and then by tick.
pub fn drops(run: Run) -> List<Drop> {
  run.lanes.flat_map(lane => lane.flat_map(beat => beat.dropped))
}
