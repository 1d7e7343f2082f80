// A recipe is a bench as text that a person can read and edit. It's also how a bench is saved and
// put in a link.
//
//     # A title
//     > A note
//     length 40
//     keys: c@2 ca@4 |@30
//     quiet = debounce(keys, 4)
import ./bench { Bench, Body, Mark, Problem, Row, Track }
import ./step { Amount, Operation, Step, max_amount }

const usual_length = 40

// `line` counts from 1, and is none if the recipe is wrong as a whole.
pub data Mistake { message: Text, line: Size? }

pub fn write(bench: Bench) -> Text {
  var lines = List<Text>()
  if not bench.title.is_empty() { lines.push("# {bench.title}") }
  if not bench.note.is_empty() { lines.push("> {bench.note}") }
  lines.push("length {bench.length}")
  for row in bench.rows {
    lines.push(match row.body {
      :track(track) => "{row.name}:{write_track(track)}"
      :step(step) => "{row.name} = {formula(bench, step)}"
    })
  }

  lines.join("\n")
}

// A step as a call, such as "debounce(keys, 4)".
pub fn formula(bench: Bench, step: Step) -> Text {
  var arguments: List<Text> = [bench.name(step.first)]
  if step.second is some(second) { arguments.push(bench.name(second)) }
  if step.operation.setting != :nothing { arguments.push("{step.amount}") }
  if step.operation.setting == :latencies and step.other_amount is some(other) {
    arguments.push("{other}")
  }

  "{step.operation.name}({arguments.join(", ")})"
}

pub fn write_track(track: Track) -> Text {
  marks = track.marks.map(mark => " {mark.value}@{mark.tick}").join("")
  if track.end is some(end) { "{marks} |@{end}" } else { marks }
}

data Draft {
  title: Text = "",
  note: Text = "",
  length: Int? = none,
  rows: List<Row> = [],
  row_lines: List<Size> = [],
}

pub fn read(text: Str) -> Bench fails Mistake {
  var draft = Draft {}
  for index, line in text.lines() {
    read_line(edit draft, line.trim(), index + 1) catch problem {
      fail Mistake { message: problem.message, line: index + 1 }
    }
  }

  Bench(draft.title, draft.note, draft.length else usual_length, draft.rows) catch problem {
    fail Mistake { message: problem.message, line: problem.row.map(row => draft.row_lines[row]) }
  }
}

pub fn try_read(text: Str) -> Bench? {
  read(text) catch Mistake(_) { return none }
}

fn read_line(edit draft: Draft, line: Str, number: Size) fails Problem {
  if line.is_empty() { return }
  if line.strip_prefix("#") is some(title) {
    if not draft.title.is_empty() { refuse(`A bench has just one title. Begin a note with ">".`) }
    draft.title = title
  } else if line.strip_prefix(">") is some(note) {
    draft.note = "{draft.note} {note}"
  } else if line.bytes.find_where(byte => byte is ':' | '=') is some(at) {
    rest = line[at + 1..]
    body: Body = if line[at] == ':' {
      :track(read_track(rest))
    } else {
      :step(read_step(rest, draft.rows))
    }

    draft.rows.push(Row { name: line[..at].trim(), body })
    draft.row_lines.push(number)
  } else {
    length = line.strip_prefix("length ")?.trim().to_int()
      else refuse(`Write a track as "keys: a@3 b@9", or a step as "quiet = debounce(keys, 4)".`)
    if draft.length is not none { refuse("A bench has just one length.") }
    draft.length = length
  }
}

fn read_track(text: Str) -> Track fails Problem {
  var track = Track {}
  for word in text.words() {
    (value, tick) =
      read_mark(word) else refuse(`Write an event as its value and tick, as in "a@3".`)
    if value != "|" {
      track.marks.push(Mark { tick, value })
    } else if track.end is none {
      track.end = tick
    } else {
      refuse("A track can only finish once.")
    }
  }

  track
}

fn read_mark(word: Str) -> (Str, Size)? {
  (value, tick) = word.cut_last('@')
  (value, try Size.of(try (try tick).to_int()))
}

fn read_step(text: Str, above: [Row]) -> Step fails Problem {
  (name, rest) = text.trim().cut('(')
  operation = Operation.from_name(name.trim())
    else refuse("The operations are {Operation.all.map(it => it.name).join(", ")}.")

  usage = "Write that as {usage_of(operation)}."
  inside = rest?.strip_suffix(")") else refuse(usage)
  arguments = inside.split(',').list().map(argument => argument.trim())
  match (operation.setting, arguments[..]) {
    (:nothing, [first, second]) if operation.reads_two() => {
      Step { operation, first: find_row(first, above), second: find_row(second, above) }
    }
    (:nothing, [first]) if not operation.reads_two() => {
      Step { operation, first: find_row(first, above) }
    }
    (:ticks | :count | :latencies, [first, amount]) => {
      Step { operation, first: find_row(first, above), amount: read_amount(amount) }
    }
    (:latencies, [first, one, other]) => {
      (amount, other_amount) = (read_amount(one), read_amount(other))
      Step { operation, first: find_row(first, above), amount, other_amount }
    }
    else => refuse(usage)
  }
}

fn usage_of(operation: Operation) -> Text {
  arguments = match operation.setting {
    :nothing => if operation.reads_two() { "row, row" } else { "row" }
    :count => "row, count"
    :ticks | :latencies => "row, ticks"
  }

  "{operation.name}({arguments})"
}

fn find_row(name: Str, above: [Row]) -> Size fails Problem {
  above.find_where(row => row.name == name) else refuse("No row above is called “{name}”.")
}

fn read_amount(text: Str) -> Amount fails Problem {
  if text.to_int() is some(number) and Amount.of(number) is some(amount) { return amount }
  refuse("“{text}” should be a number from 1 to {max_amount}.")
}

fn refuse(message: Str) -> never fails Problem { fail Problem { message } }
