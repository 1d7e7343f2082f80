import ./helpers { Sketch, forked, id_at, run_of }
import ./trace

test "an output leads back to all of its inputs, and an input on to all of its outputs" {
  run = run_of(forked)
  expect inputs_behind(run, id_at(3, 12)).map(event => event.value) == ["x", "c"]
  expect with_descendants(run, id_at(1, 4)).map(event => event.value) == ["x", "b+x", "c+x"]
}

test "every event leads back to an input, and each of those leads on to it" (sketch: Sketch) {
  run = Run(sketch.bench())
  for event in all_events(run) {
    inputs = inputs_behind(run, event.id)
    expect not inputs.is_empty()
    expect inputs.all(input => input.id.row < 2 and with_descendants(run, input.id).has(event))
  }
}

// For each event, itself and all that it was made from. The code works up from the bottom, for one
// event at a time, and this works down from the top.
fn lineages(run: Run, through_timeouts: Bool) -> Map<EventId, Set<EventId>> {
  var found = Map<EventId, Set<EventId>>()
  for event in all_events(run) {
    var lineage = Set.of([event.id])
    for cause in event.causes {
      if event.silence is not none and not through_timeouts { continue }
      for id in found[cause] { lineage.add(id) }
    }

    found[event.id] = lineage
  }

  found
}

// This is kept apart from `Run.all_events`, which the code uses.
fn all_events(run: Run) -> List<Event> {
  run.lanes.flat_map(lane => lane.flat_map(beat => beat.sent))
}

test "an event's trail has all that led to it and all that came of it, and nothing else" (
  sketch: Sketch,
  pick: u16,
) {
  run = Run(sketch.bench())
  events = all_events(run)
  (ancestors, parts) =
    (lineages(run, through_timeouts: true), lineages(run, through_timeouts: false))
  if events.is_empty() { return }

  // One of these is near the top, and the other near the bottom.
  at = Int(pick) % events.size
  for id in [events[at].id, events[events.size - 1 - at].id] {
    inputs = events.filter(event => event.id.row < 2 and ancestors[id].has(event.id))
    expect with_ancestors(run, [id]) == ancestors[id]
    expect inputs_behind(run, id) == inputs.sorted_by(input => input.id.tick)
    timeouts = events.filter(event => event.silence is not none and ancestors[id].has(event.id))
    expect timeouts_behind(run, id) == timeouts.sorted_by(timeout => timeout.id.tick)

    expect with_descendants(run, id) == events.filter(event => ancestors[event.id].has(id))

    family = events.filter(event => parts[event.id].has(id))
    visits = family.flat_map(event => run.bench.readers(event.id.row).map(row => (row, event.id)))
    expect with_wholes(run, id) == family
    expect trace.journey(run, id).map(leg => (leg.row, leg.event.id))
      == visits.sorted_by(visit => visit.0)
  }
}
