// Follows an event through the steps of a run, to find what each of them did with it.
import ./event { Drop, Event, EventId }
import ./lineage
import ./promises
import ./run { Run }

// What one step did with an event. If it was used more than once, this has the first use.
pub type Fate = used(EventId) | dropped(Drop) | waiting

// No event vanishes. A step used it, or dropped it under its own name, or else hasn't finished and
// is still holding it when the timeline ends.
pub fn fate_in(run: Run, row: Size, id: EventId) -> Fate {
  proved require run.is_offered(id, row)
  claim match result {
    :used(effect) => effect.row == row and run.event(effect) is some(event) and event.causes.has(id)
    :dropped(drop) =>
      drop.event == id and drop.row == row and run.lanes[row][drop.tick].dropped.has(drop)
    :waiting => run.lanes[row][run.bench.length].is_waiting(id)
      and not run.lanes[row][run.bench.length].is_finished()
  }

  lane = run.lanes[row]
  for tick in id.tick..lane.size {
    // The loop only gets this far if the event was still waiting after the tick before.
    invariant tick == id.tick or lane[tick - 1].is_waiting(id)

    proof promises.is_accounted_for(run, row, id, tick)
    if lane[tick].sent.first_where(event => event.causes.has(id)) is some(effect) {
      return :used(effect.id)
    }

    if lane[tick].dropped.first_where(drop => drop.event == id) is some(drop) {
      return :dropped(drop)
    }
  }

  :waiting
}

// One event's visit to one step.
pub data Leg { event: Event, row: Size, fate: Fate }

// Every visit that an event made to a step, itself or as a part of a later event, from the top
// down.
pub fn journey(run: Run, id: EventId) -> List<Leg> {
  family = lineage.with_wholes(run, id)
  var legs = List<Leg>()
  for row in 0..run.lanes.size {
    for event in family {
      if run.is_offered(event.id, row) {
        legs.push(Leg { event, row, fate: fate_in(run, row, event.id) })
      }
    }
  }

  legs
}

// The events that haven't vanished. Each is a part of an output, of an event that's still waiting,
// or of a signal that stopped a stream.
pub fn survivors(run: Run) -> Set<EventId> {
  var ends = run.bench.outputs().flat_map(row => run.events(row).map(event => event.id))
  for row in run.bench.row_numbers() { ends.extend(run.still_waiting(row)) }
  ends.extend(drops(run).filter(drop => drop.reason == :stop_signal).map(drop => drop.event))
  lineage.with_parts(run.all_events(), ends)
}

// Every drop in the run, by row and then by tick.
pub fn drops(run: Run) -> List<Drop> {
  run.lanes.flat_map(lane => lane.flat_map(beat => beat.dropped))
}
