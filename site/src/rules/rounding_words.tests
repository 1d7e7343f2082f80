import ./helpers { bench_of }

fn said_of(text: Str) -> List<Text> {
  bench = bench_of(text)
  sentences(bench, rounding.warning_for(bench) else return [])
}

test "an output that's left with nothing is said to send nothing" {
  expect said_of(
    "tick 100ms / length 10 / edits: a@240ms / close: x@160ms / stored = until(edits, close)"
  )
    == [
      "“a” (edits, 240 ms) is dropped by stored. By ticks, it reaches stored.",
      "stored sends nothing. By ticks, it sends “a”.",
    ]
}

test "an output's values include those past the end of the timeline" {
  expect said_of(
    "tick 100ms / length 10 / clicks: a@740ms b@1030ms / gestures = batch(clicks, 300ms)"
  ) == ["gestures sends “[a,b]”. By ticks, it sends “[a]” “[b]”."]
}

test "a result gives every output that's reached, and every step that drops it" {
  expect said_of(
    "tick 50ms / k: a@0 b@290ms / x = debounce(k, 6) / y = delay(k, 1) / z = switch(k, 6)"
  )[0] == "“a” (k, 0 ms) reaches y, and is dropped by x and z. By ticks, it reaches x, y and z."
}

test "an input that nothing ever sends or drops is left waiting" {
  expect said_of("tick 100ms / k: a@240ms / go: x@160ms / s = sample(k, go)") == [
    "“a” (k, 240 ms) is left waiting. By ticks, it reaches s.",
    "“x” (go, 160 ms) is dropped by s. By ticks, it reaches s.",
    "s sends nothing. By ticks, it sends “a”.",
  ]
}
