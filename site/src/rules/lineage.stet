// The two ways in which events are related. Each is followed both up the bench and down it.
//
//                       Up                Down                At a step's own "timeout"
//     Leads back to     with_ancestors    with_descendants    it goes on
//     Is a part of      with_parts        with_wholes         it stops
//
// An event leads back to its causes, and that's what a selection lights. Those causes are also its
// parts, and share its fate, unless it's a step's own "timeout". That only follows the event before
// it, and has nothing of that event in it.
import ./event { Event, EventId }
import ./run { Run }

// These events, and all that they lead back to.
pub fn with_ancestors(run: Run, ids: [EventId]) -> Set<EventId> { follow_up(run.all_events(), ids) }

// The event itself, and then all that leads back to it, from the top down.
pub fn with_descendants(run: Run, id: EventId) -> List<Event> { follow_down(run, id, _ => true) }

// The `ends` and all their parts, given all the events of every row, from the top down.
pub fn with_parts(events: [Event], ends: [EventId]) -> Set<EventId> {
  claim every id: EventId { result.has(id) == is_part_of(events, id, ends) }

  follow_up(events.filter(event => not event.is_own_timeout()), ends)
}

// The event itself, and then all that it's a part of, from the top down.
pub fn with_wholes(run: Run, id: EventId) -> List<Event> {
  follow_down(run, id, event => not event.is_own_timeout())
}

// The events on the input tracks that this one leads back to, earliest first.
pub fn inputs_behind(run: Run, id: EventId) -> List<Event> {
  behind(run, id).filter(event => event.is_input())
}

// The same for each step's own "timeout", which may include this event.
pub fn timeouts_behind(run: Run, id: EventId) -> List<Event> {
  behind(run, id).filter(event => event.is_own_timeout())
}

fn behind(run: Run, id: EventId) -> List<Event> {
  var found = List<Event>()
  for ancestor in with_ancestors(run, [id]) {
    if run.event(ancestor) is some(event) { found.push(event) }
  }

  found.sorted_by(event => (event.id.tick, event.id.row, event.id.turn))
}

// The "timeout" that the step in `row` followed this event with, if any. A step sends nothing after
// that, so only its last event needs a look.
pub fn timeout_after(run: Run, id: EventId, row: Size) -> Event? {
  last = try run.events(row).last()
  if last.is_own_timeout() and last.causes.has(id) { last } else { none }
}

// Goes from the `ends` to their causes, and so on up, by way of just these `events`.
fn follow_up(events: [Event], ends: [EventId]) -> Set<EventId> {
  claim every id: EventId { result.has(id) == leads_to(events, id, ends) }

  var found = Set.of(ends)
  for event in reverse events {
    if not found.has(event.id) { continue }
    for cause in event.causes { found.add(cause) }
  }

  found
}

// Goes from an event to those that it caused, and so on down, by way of just those that count.
fn follow_down(run: Run, id: EventId, counts: fn(Event) -> Bool) -> List<Event> {
  var found: List<Event> = [run.event(id) else return []]
  var ids = Set.of([id])
  for row in id.row + 1..run.lanes.size {
    for event in run.events(row) {
      if counts(event) and event.causes.any(cause => ids.has(cause)) {
        ids.add(event.id)
        found.push(event)
      }
    }
  }

  found
}

// Whether an event is one of the `ends`, or a cause of an event that leads to one further down.
spec fn leads_to(events: [Event], id: EventId, ends: [EventId]) -> Bool {
  top = events.first() else return ends.has(id)
  leads_to(events[1..], id, ends) or (top.causes.has(id) and leads_to(events[1..], top.id, ends))
}

// Whether it leads to one of the `ends` without going from an event to the "timeout" after it. This
// doesn't ask `is_own_timeout`, so that a slip there can't weaken a claim.
pub spec fn is_part_of(events: [Event], id: EventId, ends: [EventId]) -> Bool {
  leads_to(events.filter(event => event.silence is none), id, ends)
}
