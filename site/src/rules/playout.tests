import ./exact
import ./helpers { TimedSketch, bench_of, typing }
import ./model { Loss }

fn at_exact_times(text: Str) -> List<Stream> {
  bench = bench_of(text)
  streams_of(exact.in_millis(bench, bench.tick_length else panic("there's no tick length")))
}

test "with ticks of 1 ms, a timer runs from an event's exact time" {
  quiet = at_exact_times(typing)[1]
  expect quiet.events.map(event => "{event.value}@{event.id.tick}") == ["ca@590", "cat@1000"]
  expect quiet.drops.map(drop => (drop.event.tick, drop.tick)) == [(0, 290)]
}

test "a track ends at its exact time or on its tick, but never before its last event" {
  (track, end) =
    each(("|@160ms", 160), ("x@170ms |@2", 200), ("x@240ms |@2", 240), ("x@2 |@160ms", 200))
  expect at_exact_times("tick 100ms\na: {track}")[0].end == Size(end)
}

test "with ticks of 1 ms, every row sends, drops and finishes as the model says" (
  timed: TimedSketch,
) {
  rows = exact.in_millis(timed.bench(), timed.grain.tick_length)
  modeled = model.streams_of(rows)
  for row, stream in streams_of(rows) {
    lost = stream.drops.map(it => {
      Loss { event: it.event, tick: it.tick, reason: it.reason, culprit: it.culprit }
    })

    expect model.Stream { events: stream.events, end: stream.end, lost } == modeled[row]
  }
}

test "the slowest queues at the longest tick are played to their end" {
  keys = List.filled_by(120, at => "k{at}@{at * 1000 + 1}ms").join(" ")
  steps = List.filled_by(11, at => "s{at + 1} = queue(s{at}, 30)").join("\n")
  last = at_exact_times("tick 1000ms\nlength 120\ns0: {keys} |@120\n{steps}")[11]
  expect last.events.size == 120 and last.end == 3_900_001
}
