// Edits to the stack of rows. Steps name their sources by position, so these keep the wiring right
// as rows come and go.
import ./bench { Bench, Problem, Row, Track }
import ./event { Side }
import ./step { Operation, Step }

// A changed bench, and where the row that was added or changed now is.
pub data Edited { bench: Bench, row: Size }

// The new track goes under the other tracks at the top.
pub fn add_track(bench: Bench) -> Edited fails Problem {
  at = next_step(bench, 0)
  row = Row { name: free_name(bench, "input"), body: :track(Track {}) }
  Edited { bench: bench.with_rows(inserted(bench.rows, at, row)), row: at }
}

// Adds a step at the bottom, beside any others that read its source.
pub fn add_step(bench: Bench, source: Size, operation: Operation) -> Edited fails Problem {
  at = bench.rows.size
  with_operation(
    bench.with_rows(inserted(bench.rows, at, blank_step(bench, source))),
    at,
    operation,
  )
}

// Puts a step between a row and all that read it.
pub fn splice_step(bench: Bench, source: Size, operation: Operation) -> Edited fails Problem {
  at = next_step(bench, source + 1)
  var rows = inserted(bench.rows, at, blank_step(bench, source))
  rewire(edit rows[at + 1..], read => if read == source { at } else { read })
  with_operation(bench.with_rows(rows), at, operation)
}

// An operation that reads two rows is given a second, which is a new track if there's no other. A
// step that's still named after its old operation is named after the new one.
pub fn with_operation(bench: Bench, row: Size, operation: Operation) -> Edited fails Problem {
  step = bench.step_at(row)
  second = if operation.reads_two() { step.second else partner(bench, row) } else { none }
  if operation.reads_two() and second is none {
    return with_operation(add_track(bench).bench, row + 1, operation)
  }

  var rows = copy bench.rows
  rows[row].body = :step(Step { ..step, operation, second })
  if operation != step.operation and is_named_after(rows[row].name, step.operation) {
    rows[row].name = free_name(bench, operation.name)
  }

  Edited { bench: bench.with_rows(rows), row }
}

// Choosing the row that the other side reads swaps the two.
pub fn with_source(bench: Bench, row: Size, side: Side, source: Size) -> Bench fails Problem {
  step = bench.step_at(row)
  with_step(bench, row, match (side, step.second) {
    (:first, some(second)) if second == source => Step { ..step, first: source, second: step.first }
    (:second, some(second)) if step.first == source => Step {
      ..step,
      first: second,
      second: source,
    }
    (:first, _) => Step { ..step, first: source }
    (:second, _) => Step { ..step, second: source }
  })
}

pub fn with_step(bench: Bench, row: Size, step: Step) -> Bench fails Problem {
  var rows = copy bench.rows
  rows[row].body = :step(step)
  bench.with_rows(rows)
}

pub fn with_name(bench: Bench, row: Size, name: Str) -> Bench fails Problem {
  var rows = copy bench.rows
  rows[row].name = name
  bench.with_rows(rows)
}

// Whatever read a step goes on to read that step's first source.
pub fn without(bench: Bench, row: Size) -> Bench fails Problem {
  heir = bench.step(row)?.first
  for reader in bench.readers(row) {
    if heir is some(source) and not bench.step_at(reader).reads(source) { continue }
    message =
      "{bench.name(reader)} needs {bench.name(row)}. Change what it reads, or remove it first."
    fail Problem { message }
  }

  var rows = copy bench.rows
  _ = rows.remove(row)
  rewire(edit rows, read => if read < row {
    read
  } else if read > row {
    read - 1
  } else {
    heir else row
  })

  bench.with_rows(rows)
}

fn blank_step(bench: Bench, source: Size) -> Row {
  Row { name: free_name(bench, "delay"), body: :step(Step { operation: :delay, first: source }) }
}

// The first step from this row down, or else the place after the last row.
fn next_step(bench: Bench, from: Size) -> Size {
  bench.row_numbers().first_where(row => row >= from and bench.step(row) is not none)
    else bench.rows.size
}

// The nearest row above that nothing reads yet, or else just the nearest other one.
fn partner(bench: Bench, row: Size) -> Size? {
  others = bench.row_numbers().filter(other => other < row and other != bench.step_at(row).first)
  others.last_where(other => bench.readers(other).is_empty()) else others.last()
}

// The new row may only read rows above its place.
fn inserted(rows: [Row], at: Size, take row: Row) -> List<Row> {
  var longer: List<Row> = rows
  rewire(edit longer, read => if read >= at { read + 1 } else { read })
  longer.insert(at, row)
  longer
}

fn rewire(edit rows: [Row], renumber: fn(Size) -> Size) {
  for edit row in rows {
    if edit row.body is :step(step) {
      step.first = renumber(step.first)
      step.second = step.second.map(second => renumber(second))
    }
  }
}

fn free_name(bench: Bench, stem: Str) -> Text {
  var name: Text = stem, number = 1
  while bench.rows.any(row => row.name == name) {
    number += 1
    name = "{stem}{number}"
  }

  name
}

fn is_named_after(name: Str, operation: Operation) -> Bool {
  name.strip_prefix(operation.name) is some(rest) and rest.bytes.all(byte => byte.is_digit())
}
