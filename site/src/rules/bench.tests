import ./step { Operation }

fn track(name: Str, ticks: [Size], end: Size? = none, value: Str = "a") -> Row {
  Row { name, body: :track(Track { marks: ticks.map(tick => Mark { tick, value }), end }) }
}

fn step_row(name: Str, operation: Operation, first: Size, second: Size? = none) -> Row {
  Row { name, body: :step(Step { operation, first, second }) }
}

fn refusal(take rows: List<Row>, length: Int = 20) -> Text {
  _ = Bench("", "", length, rows) catch problem { return problem.message }
  ""
}

test "the outputs are the rows that nothing reads" {
  rows: List<Row> = [
    track("a", []),
    track("b", []),
    step_row("c", :delay, 0),
    step_row("d", :delay, 0),
  ]
  bench = Bench(" Two\nlines ", "", 20, rows)
  expect bench.readers(0) == [2, 3] and bench.outputs() == [1, 2, 3]
  expect bench.title == "Two lines"
}

test "tracks, steps, values and sources are listed in the bench's own order" {
  rows: List<Row> = [
    track("a", [5, 1], value: "x"),
    step_row("b", :delay, 0),
    track("c", [0], value: "y"),
    step_row("d", :zip, 2, second: 1),
  ]
  bench = Bench("", "", 20, rows)
  expect bench.tracks() == [bench.track_at(0), bench.track_at(2)]
  expect bench.placed_values() == ["x", "x", "y"]
  expect bench.steps().map(step => step.sources()) == [[0], [2, 1]]
}

test "a track's events are within the timeline, and not after its end" {
  expect refusal([track("a", [0, 20], end: 20)]) == ""
  expect refusal([track("a", [21])]) == "a would run past the end of the timeline, at tick 20."
  expect refusal([track("a", [], end: 21)]).contains("past the end")
  expect refusal([track("a", [6], end: 5)]).starts_with("a finishes at tick 5")
}

test "a value that a recipe couldn't hold is refused" {
  value = each("", "a b", "|", "1234567890123")
  expect refusal([track("a", [1], value: value)]).starts_with("A value is")
}

test "a value can have 12 characters, however many bytes they take" {
  expect refusal([track("a", [1], value: each("Backspace", "123456789012", "é".repeat(12)))]) == ""
}

test "names are plain and different" {
  expect refusal([track("a b", [])]).starts_with("A name is")
  expect refusal([track("a", []), track("a", [])]) == "There's already a row called a."
}

test "a step reads the right number of different rows, from above" {
  expect refusal([step_row("a", :delay, 0)]) == "a can only read rows that are above it."
  expect refusal([track("a", []), step_row("b", :merge, 0)]) == "merge reads two rows."
  expect refusal([track("a", []), step_row("b", :zip, 0, second: 0)]).contains("two different")
}

test "a stack that would multiply its events out of hand is refused" {
  var rows: List<Row> = [track("a", [1, 2, 3]), track("b", [1, 2, 3])]
  for row in 2..max_rows {
    rows.push(step_row("r{row}", :merge, row - 1, second: row - 2))
  }

  expect refusal(rows) == "That's more than r9 has room to show."
}

test "a timeout needs room for the event that it may add" {
  guard = step_row("b", :timeout, 0)
  expect refusal([track("a", List.filled(119, 1)), guard]) == ""
  expect refusal([track("a", List.filled(120, 1)), guard]) == "That's more than b has room to show."
}

test "a setting is at most 30" {
  (amount, other_amount) = each((31, 30), (30, 31))
  step = Step { operation: :queue, first: 0, amount, other_amount }
  expect refusal([track("a", []), Row { name: "b", body: :step(step) }])
    == "A setting is from 1 to 30."
}

expect refusal([]) == "A bench needs at least one track."
expect refusal([track("a", [])], length: 9) == "A timeline is 10 to 120 ticks long."
