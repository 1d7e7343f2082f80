import ./helpers { Sketch, forked, id_at, run_of }

test "a journey has each step that an event reached, and what that did" {
  run = run_of(forked)
  expect journey(run, id_at(0, 2)).map(leg => (leg.row, leg.fate))
    == [(2, Fate.used(id_at(2, 5))), (3, Fate.used(id_at(3, 5)))]
  drop = Drop { event: id_at(0, 1), row: 2, tick: 2, reason: :superseded, culprit: id_at(0, 2) }
  expect journey(run, id_at(0, 1)).map(leg => leg.fate) == [Fate.dropped(drop)]
  expect journey(run, id_at(0, 19)).map(leg => leg.fate) == [Fate.waiting]
  expect journey(run, id_at(0, 3)).is_empty()
}

test "an event that's still waiting hasn't vanished, and nor has a stop signal" {
  alive = survivors(run_of(forked))
  expect [1, 2, 9, 19].map(tick => alive.has(id_at(0, tick))) == [false, true, true, true]
  expect survivors(run_of("a:\nb: x@3\nc = until(a, b)")).has(id_at(1, 3))
}

test "a step gives each event exactly one fate, so what it drops is never in its output" (
  sketch: Sketch,
) {
  run = Run(sketch.bench())
  for row, lane in run.lanes {
    step = run.bench.step(row) else continue
    offered = run.events(step.first) + (step.second.map(second => run.events(second)) else [])
    for event in offered {
      times_dropped = lane.sum(beat => beat.dropped.count(drop => drop.event == event.id))
      is_used = lane.any(beat => beat.has_used(event.id))
      is_waiting = lane[run.bench.length].is_waiting(event.id)
      expect times_dropped + Int(is_used) + Int(is_waiting) == 1
    }
  }
}
