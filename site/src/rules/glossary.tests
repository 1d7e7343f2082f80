import ./helpers { run_of }

test "a tally counts both sources and every drop in a tick, but not what's only remembered" {
  run = run_of("one: a@1 b@1 c@1\ntwo: x@5 y@6\nboth = combine(one, two)\npairs = zip(one, two)")
  expect [0, 2, 3].map(row => tally(run, row)) == [
    "Sends 3 events.",
    "Gets 5 events, sends 2 and drops 2.",
    "Gets 5 events, sends 2 and drops 0. At the end, 1 still waiting.",
  ]
}
