import ./helpers { Sketch, run_of }

const forked = """
  length 20
  keys: a@1 b@2 c@9 d@19
  mode: x@4
  quiet = debounce(keys, 3)
  both = combine(quiet, mode)
  """

fn id_at(row: Size, tick: Size) -> EventId { EventId { row, tick, turn: 0 } }

test "a journey has each step that an event reached, and what that did" {
  run = run_of(forked)
  expect journey(run, id_at(0, 2)).map(leg => (leg.row, leg.fate))
    == [(2, Fate.used(id_at(2, 5))), (3, Fate.used(id_at(3, 5)))]
  drop = Drop { event: id_at(0, 1), row: 2, tick: 2, reason: :superseded, culprit: id_at(0, 2) }
  expect journey(run, id_at(0, 1)).map(leg => leg.fate) == [Fate.dropped(drop)]
  expect journey(run, id_at(0, 19)).map(leg => leg.fate) == [Fate.waiting]
  expect journey(run, id_at(0, 3)).is_empty()
}

test "an output leads back to all of its inputs, and an input on to all of its outputs" {
  run = run_of(forked)
  expect inputs_behind(run, id_at(3, 12)).map(event => event.value) == ["x", "c"]
  expect descendants(run, id_at(1, 4)).map(event => event.value) == ["x", "b+x", "c+x"]
}

test "an event that's still waiting hasn't vanished, and nor has a stop signal" {
  alive = survivors(run_of(forked))
  expect [1, 2, 9, 19].map(tick => alive.has(id_at(0, tick))) == [false, true, true, true]
  expect survivors(run_of("a:\nb: x@3\nc = until(a, b)")).has(id_at(1, 3))
}

test "a step gives each event exactly one fate, so what it drops is never in its output" (
  sketch: Sketch,
) {
  run = Run(sketch.bench())
  for row, lane in run.lanes {
    step = run.bench.step(row) else continue
    offered = run.events(step.first) + (step.second.map(second => run.events(second)) else [])
    for event in offered {
      times_dropped = lane.sum(beat => beat.dropped.count(drop => drop.event == event.id))
      is_used = lane.any(beat => beat.has_used(event.id))
      is_waiting = lane[run.bench.length].is_waiting(event.id)
      expect times_dropped + Int(is_used) + Int(is_waiting) == 1
    }
  }
}

test "every event leads back to an input, and each of those leads on to it" (sketch: Sketch) {
  run = Run(sketch.bench())
  for event in all_events(run) {
    inputs = inputs_behind(run, event.id)
    expect not inputs.is_empty()
    expect inputs.all(input => input.id.row < 2 and descendants(run, input.id).has(event))
  }
}

// For each event, itself and all that it was made from. The code works up from the bottom, for one
// event at a time, and this works down from the top.
fn lineages(run: Run, through_timeouts: Bool) -> Map<EventId, Set<EventId>> {
  var found = Map<EventId, Set<EventId>>()
  for event in all_events(run) {
    var lineage = Set.of([event.id])
    for cause in event.causes {
      if event.silence is not none and not through_timeouts { continue }
      for id in found[cause] { lineage.add(id) }
    }

    found[event.id] = lineage
  }

  found
}

fn all_events(run: Run) -> List<Event> {
  run.lanes.flat_map(lane => lane.flat_map(beat => beat.sent))
}

test "an event's trail has all that led to it and all that came of it, and nothing else" (
  sketch: Sketch,
  pick: u16,
) {
  run = Run(sketch.bench())
  events = all_events(run)
  (lineage, parts) = (lineages(run, through_timeouts: true), lineages(run, through_timeouts: false))
  if events.is_empty() { return }

  // One of these is near the top, and the other near the bottom.
  at = Int(pick) % events.size
  for id in [events[at].id, events[events.size - 1 - at].id] {
    inputs = events.filter(event => event.id.row < 2 and lineage[id].has(event.id))
    expect with_ancestors(run, [id]) == lineage[id]
    expect inputs_behind(run, id) == inputs.sorted_by(input => input.id.tick)
    timeouts = events.filter(event => event.silence is not none and lineage[id].has(event.id))
    expect timeouts_behind(run, id) == timeouts.sorted_by(timeout => timeout.id.tick)

    expect descendants(run, id) == events.filter(event => lineage[event.id].has(id))

    family = events.filter(event => parts[event.id].has(id))
    visits = family.flat_map(event => run.bench.readers(event.id.row).map(row => (row, event.id)))
    expect carriers(run, id) == family
    expect journey(run, id).map(leg => (leg.row, leg.event.id))
      == visits.sorted_by(visit => visit.0)
  }
}
