const key = Event { id: EventId { row: 0, tick: 0, turn: 0 }, value: "k" }

fn holding_key() -> Beat {
  var beat = Beat(1)
  beat.begin(:arrival(:first, key))
  beat
}

test "an event that arrives waits until something is done with it" {
  expect holding_key().next().is_waiting(key.id)
}

test "an event that has been sent isn't dropped when it's let go" {
  var beat = holding_key()
  beat.send("k", [key.id])
  beat.drop([key.id], :superseded)
  expect beat.sent.map(event => event.causes) == [[key.id]]
  expect beat.dropped.is_empty() and beat.held.is_empty()
}

test "finishing drops what was waiting, and stops the timers" {
  var beat = holding_key()
  beat.start_timer(key.id, 3)
  beat.finish()
  expect beat.dropped.map(drop => (drop.row, drop.reason)) == [(1, :left_over)]
  expect beat.timers.is_empty()
}

test "a finished step drops whatever arrives" {
  var beat = Beat(1)
  beat.finish()
  beat.begin(:arrival(:first, key))
  expect beat.dropped.map(drop => drop.reason) == [:too_late]
}

test "a track sends at its last tick, but not after it" {
  expect Beat.of_track(0, 5, ["a", "b"], 5).sent.map(event => event.id.turn) == [0, 1]
  expect Beat.of_track(0, 6, ["a"], 5).sent.is_empty()
}
