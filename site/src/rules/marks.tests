import ./helpers { Sketch, bench_of }
import ./recipe
import ./run { Run }

const second = MarkId { row: 0, index: 1 }

fn keys() -> Bench { bench_of("keys: a@5 c@2 d@5 |@9") }

fn track_text(bench: Bench) -> Text { recipe.write(bench).lines()[1] }

test "each edit changes just what it names" {
  expect track_text(moved(keys(), second, 9)) == "keys: a@5 c@9 d@5 |@9"
  expect track_text(with_value(keys(), second, "go")) == "keys: a@5 go@2 d@5 |@9"
  expect track_text(without(keys(), second)) == "keys: a@5 d@5 |@9"
  expect track_text(with_end(keys(), 0, none)) == "keys: a@5 c@2 d@5"
  expect track_text(cleared(keys(), 0)) == "keys:"
}

test "nothing can be put after a track's end" {
  expect moved(keys(), second, 10) fails Problem { .. }
  expect add(keys(), 0, Mark { tick: 10, value: "x" }) fails Problem { .. }
  expect with_end(keys(), 0, 4) fails Problem { .. }
  expect last_tick(keys(), 0) == 9 and earliest_end(keys(), 0) == 5
}

test "a mark and its event lead to each other, even in a shared tick" {
  id = MarkId { row: 0, index: each(0..3) }
  event = event_of(keys(), id) else panic("there's no such mark")
  expect Run(keys()).event(event)?.value == get(keys(), id)?.value
  expect mark_of(keys(), event) == id
}

test "on any track, each event comes from a mark of its own" (sketch: Sketch) {
  bench = sketch.with_steps_up_to(0).bench()
  run = Run(bench)
  for event in run.events(0) + run.events(1) {
    id = mark_of(bench, event.id) else panic("an event has no mark")
    expect get(bench, id) == Mark { tick: event.id.tick, value: event.value }
    expect event_of(bench, id) == event.id
  }
}

expect fresh_value(keys()) == "b"

fn timed() -> Bench { bench_of("tick 50ms\nkeys: a@10ms b@290ms |@510ms") }

fn timed_text(bench: Bench) -> Text { recipe.write(bench).lines()[2] }

test "an event or an end keeps its exact time until it's moved to another tick" {
  expect moved(timed(), second, 6) == timed() and with_end(timed(), 0, 10) == timed()
  expect timed_text(with_value(timed(), second, "go")) == "keys: a@10ms go@290ms |@510ms"
  expect timed_text(moved(moved(timed(), second, 7), second, 6)) == "keys: a@10ms b@6 |@510ms"
  expect timed_text(with_end(timed(), 0, 9)) == "keys: a@10ms b@290ms |@9"
  expect timed_text(with_end(timed(), 0, none)) == "keys: a@10ms b@290ms"
}
