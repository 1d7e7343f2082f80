import ./helpers { TimedSketch, bench_of, on_one_line, typing }
import ./recipe
import ./stack

// The recipe on one line, or else why the change was refused.
fn changed(text: Str, wanted: TickLength?) -> Text {
  bench = with_tick_length(bench_of(text), wanted) catch problem { return problem.message }
  on_one_line(bench)
}

test "a shorter tick moves each event to its time, and going back restores the bench" {
  finer = with_tick_length(bench_of(typing), 10)
  expect finer.length == 100 and finer.step(1)?.amount == 30
  expect finer.track(0)?.marks.map(mark => mark.tick) == [0, 29, 70]
  expect with_tick_length(finer, 50) == bench_of(typing)
}

test "a change that breaks a limit is refused, with the reason" {
  size = each(40, 5, 600)
  expect changed(typing, TickLength.of(size))
    == "A tick can't be {size} ms here: the 300 ms of quiet wouldn't be a whole number of ticks, from 1 to 30."
  expect changed("tick 50ms / length 20 / keys:", 8)
    == "A tick can't be 8 ms here: the timeline would need 125 ticks, and has room for 120."
}

test "what falls between the new ticks gets an exact time, and a count isn't a time" {
  expect changed(
    "tick 50ms / length 21 / a: x@2 y@3 |@5 / b = queue(a, 2, 4) / c = limit(b, 3)",
    100,
  )
    == "tick 100ms / length 11 / a: x@1 y@150ms |@250ms / b = queue(a, 100ms, 200ms) / c = limit(b, 3)"
}

test "the timeline covers all that's placed, and is never under 10 ticks" {
  expect changed("tick 100ms / length 10 / a: x@1030ms", 10)
    == "tick 10ms / length 103 / a: x@1030ms"
  expect changed("tick 100ms / length 10 / a: |@1049ms", 20)
    == "tick 20ms / length 52 / a: |@1049ms"
  expect changed("tick 50ms / length 20 / a: x@12", 300) == "tick 300ms / length 10 / a: x@2"
}

test "an end with no exact time stays after its last event, and an exact one is never moved" {
  expect changed("tick 100ms / length 10 / a: x@240ms |@2", 10)
    == "tick 10ms / length 100 / a: x@240ms |@24"
  expect changed("tick 100ms / length 10 / a: x@2 |@160ms", 10)
    == "A tick can't be 10 ms here: a finishes at tick 16, and a finished stream never emits again."
}

test "the tick length that a bench already has changes nothing" {
  text = "tick 100ms / length 10 / a: x@240ms |@2"
  expect changed(text, 100) == text
}

test "giving or removing a tick length changes no tick" {
  expect changed("a: x@3 / b = delay(a, 7)", 9)
    == "tick 9ms / length 40 / a: x@3 / b = delay(a, 63ms)"
  expect changed("tick 50ms / a: x@290ms |@510ms / b = delay(a, 300ms)", none)
    == "length 40 / a: x@6 |@10 / b = delay(a, 6)"
}

test "a setting that's no longer shown doesn't get a change refused" {
  bench = bench_of("tick 50ms\na:\nb = switch(a, 2, 3)\nc = delay(b, 1)")
  edited = stack.with_operation(stack.with_operation(bench, 1, :debounce).bench, 2, :distinct).bench
  expect with_tick_length(edited, 100).step(1)?.amount == 1
}

fn exact_times(bench: Bench) -> List<Size?> {
  bench.tracks().flat_map(track => track.marks.map(mark => mark.exact) + [track.exact_end])
}

test "no run of changes and saves alters an exact time" (timed: TimedSketch, sizes: [u8; 4]) {
  first = TimedSketch { ..timed, sketch: timed.sketch.with_steps_up_to(0) }.bench()
  var bench = first
  for size in sizes {
    wanted = TickLength.of(Int(size) * 4 + 1) else continue
    bench = bench_of(recipe.write(with_tick_length(bench, wanted) catch Problem(_) { continue }))
    for at, time in exact_times(first) { expect time is none or exact_times(bench)[at] == time }
  }
}
