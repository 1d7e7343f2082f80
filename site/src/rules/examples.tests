import ./run { Run }

fn outputs(example: Example) -> List<Text> {
  run = Run(example.bench())
  run.bench.outputs().map(row => run.events(row).map(event => event.value).join(" "))
}

test "each example is written as the page would write it, and its focus exists" {
  example = all[each(0..all.size)]
  expect recipe.write(example.bench()) == example.recipe
  expect marks.get(example.bench(), example.focus) is not none
}

test "each example does what its note says" {
  expect all.map(outputs) == [
    ["cats dog"],
    ["6 9", "1 4 7", "1 3 6 7 9"],
    ["new old new old", "new new", "old new old new"],
    ["pay pay", "pay"],
    ["[a] [b,c] [d,e,f]"],
    ["M+red L+red L+blue XL+blue", "S+red M+blue"],
    ["a b"],
  ]
}
