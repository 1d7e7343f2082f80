import ./helpers { run_of }

// What `step` holds at a tick, beneath two tracks.
fn held_at(step: Str, tick: Size) -> List<Text> {
  run = run_of("one: a@1 b@2 c@3\ntwo: x@5\ns = {step}")
  holdings(run, 2, tick).map(holding => {
    if holding.event is some(id) { "{quote(run, id)} {holding.text}" } else { holding.text }
  })
}

expect held_at("debounce(one, 4)", 6) == ["“c” fires at 7"]
expect held_at("debounce(one, 4)", 7).is_empty()
expect held_at("throttle_last(one, 4)", 3) == ["“a” shut until 5", "“c” waiting"]
expect held_at("queue(one, 4, 2)", 5) == ["“b” reply at 7", "“c” queued"]
expect held_at("batch(one, 4)", 2) == ["“b” fires at 6", "“a” collected"]
expect held_at("timeout(one, 4)", 0) == ["times out at 4"]
expect held_at("timeout(one, 4)", 6) == ["“c” times out at 7"]
expect held_at("timeout(one, 4)", 7).is_empty()
expect held_at("combine(one, two)", 4) == ["“c” unpaired"]
expect held_at("combine(one, two)", 5) == ["“c” remembered", "“x” remembered"]

test "a row that holds nothing says how far it has got" {
  run = run_of("one: a@1 b@2 c@3\nfew = limit(one, 2)\nlate = delay(one, 1)")
  expect [0, 1, 2].map(row => status(run, row, 1)) == ["1 of 3 sent", "1 of 2 taken", "Idle"]
  expect status(run, 1, 9) == "Finished at 2"
}

test "a tick is told in the order that it happened" {
  run = run_of("one: a@1 b@4 |@4\nquiet = debounce(one, 3)")
  expect happenings(run, 4).map(happening => happening.text)
    == ["sends “b”, then finishes", "fires the timer for “a”, then sends “a”, then gets “b”"]
  expect busy_ticks(run) == [1, 4, 7]
}

test "a timer is called what it is to its own operation" {
  run = run_of("one: a@1\nslow = throttle(one, 3)\nasked = queue(one, 3)\nguard = timeout(one, 3)")
  expect happenings(run, 4).map(happening => happening.text) == [
    "opens again",
    "gets the reply to “a”, then sends “a”",
    "times out, then sends “timeout”, then finishes",
  ]
}

test "a step that's stopped partway through a tick still finishes last" {
  run = run_of("keys: a@1 b@1\nidle:\nonce = limit(keys, 1)\nshown = until(idle, keys)")
  expect happenings(run, 1).map(happening => happening.text) == [
    "sends “a”, then sends “b”",
    "gets “a”, then sends “a”, then gets “b”, then drops “b”, then finishes",
    "gets “a”, then drops “a”, then gets “b”, then drops “b”, then finishes",
  ]
  expect busy_ticks(run) == [1]
}

test "every event that a finish leaves over is told" {
  run = run_of("keys: a@1 b@2 c@2\nidle: |@3\npairs = zip(keys, idle)")
  expect happenings(run, 3).map(happening => happening.text)
    == ["finishes", "drops “a”, then drops “b”, then drops “c”, then finishes"]
}
