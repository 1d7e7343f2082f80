import ./helpers { run_of }

test "an event stays until its last use, its drop or the end of the timeline" {
  run = run_of("one: a@1 b@2 c@9\ntwo: x@5 y@6\nboth = combine(one, two)\npairs = zip(one, two)")
  expect stays_in(run, 2).map(stay => stay.until) == [2, 6, 5, 9, 9]
  expect stays_in(run, 3).map(stay => stay.until) == [5, 6, 5, 6, 40]
}
