// A recipe is a bench as text that a person can read and edit. It's also how a bench is saved and
// put in a link.
//
//     # A title
//     > A note
//     tick 50ms
//     length 40
//     keys: c@2 ca@190ms |@30
//     quiet = debounce(keys, 4)
//     results = switch(quiet, 300ms)
import ./bench { Bench, Body, Mark, Problem, Row, Track }
import ./millis { TickLength }
import ./step { Amount, Operation, Step, max_amount, whole_ticks }

const usual_length = 40

// `line` counts from 1, and is none if the recipe is wrong as a whole.
pub data Mistake { message: Text, line: Size? }

pub fn write(bench: Bench) -> Text {
  var lines = List<Text>()
  if not bench.title.is_empty() { lines.push("# {bench.title}") }
  if not bench.note.is_empty() { lines.push("> {bench.note}") }
  if bench.tick_length is some(tick_length) { lines.push("tick {tick_length}ms") }
  lines.push("length {bench.length}")
  for row in bench.rows {
    lines.push(match row.body {
      :track(track) => "{row.name}:{write_track(track)}"
      :step(step) => "{row.name} = {formula(bench, step)}"
    })
  }

  lines.join("\n")
}

// A step as a call, such as "debounce(keys, 4)".
pub fn formula(bench: Bench, step: Step) -> Text {
  var arguments: List<Text> = [bench.name(step.first)]
  if step.second is some(second) { arguments.push(bench.name(second)) }
  unit = if step.operation.is_timed() { bench.tick_length } else { none }
  if step.operation.setting != :nothing { arguments.push(write_amount(step.amount, unit)) }
  if step.operation.setting == :latencies and step.other_amount is some(other) {
    arguments.push(write_amount(other, unit))
  }

  "{step.operation.name}({arguments.join(", ")})"
}

fn write_amount(amount: Amount, tick_length: TickLength?) -> Text {
  if tick_length is some(size) { "{amount * size}ms" } else { "{amount}" }
}

pub fn write_track(track: Track) -> Text {
  marks = track.marks.map(mark => write_mark(mark.value, mark.tick, mark.exact)).join("")
  if track.end is some(end) { marks + write_mark("|", end, track.exact_end) } else { marks }
}

fn write_mark(value: Str, tick: Size, exact: Size?) -> Text {
  if exact is some(time) { " {value}@{time}ms" } else { " {value}@{tick}" }
}

data Draft {
  title: Text = "",
  note: Text = "",
  length: Int? = none,
  tick_length: TickLength? = none,
  rows: List<Row> = [],
  row_lines: List<Size> = [],
}

pub fn read(text: Str) -> Bench fails Mistake {
  var draft = Draft {}
  lines = text.lines().map(line => line.trim())

  // The tick length is read first, wherever it is, since the rows' times depend on it.
  for index in List.filled_by(lines.size, at => at).sorted_by(at => tick_in(lines[at]) is none) {
    read_line(edit draft, lines[index], index + 1) catch problem {
      fail Mistake { message: problem.message, line: index + 1 }
    }
  }

  length = draft.length else usual_length
  Bench(draft.title, draft.note, length, draft.rows, tick_length: draft.tick_length) catch problem {
    fail Mistake { message: problem.message, line: problem.row.map(row => draft.row_lines[row]) }
  }
}

pub fn try_read(text: Str) -> Bench? {
  read(text) catch Mistake(_) { return none }
}

fn read_line(edit draft: Draft, line: Str, number: Size) fails Problem {
  if line.is_empty() { return }
  if line.strip_prefix("#") is some(title) {
    if not draft.title.is_empty() { refuse(`A bench has just one title. Begin a note with ">".`) }
    draft.title = title
  } else if line.strip_prefix(">") is some(note) {
    draft.note = "{draft.note} {note}"
  } else if tick_in(line) is some(written) {
    if draft.tick_length is not none { refuse("A bench has just one tick length.") }
    tick_length = millis.read_tick_length(written.strip_suffix("ms") else "")
      else refuse(`Write the tick length as "tick 50ms". ` + millis.tick_length_rule)
    draft.tick_length = tick_length
  } else if line.bytes.find_where(byte => byte is ':' | '=') is some(at) {
    rest = line[at + 1..]
    body: Body = if line[at] == ':' {
      :track(read_track(rest, draft.tick_length))
    } else {
      :step(read_step(rest, draft.rows, draft.tick_length))
    }

    draft.rows.push(Row { name: line[..at].trim(), body })
    draft.row_lines.push(number)
  } else {
    length = line.strip_prefix("length ")?.trim().to_int()
      else refuse(`Write a track as "keys: a@3 b@9", or a step as "quiet = debounce(keys, 4)".`)
    if draft.length is not none { refuse("A bench has just one length.") }
    draft.length = length
  }
}

// A row can be called "tick" too.
fn tick_in(line: Str) -> Str? {
  if line.has(':') or line.has('=') { none } else { line.strip_prefix("tick ") }
}

fn read_track(text: Str, tick_length: TickLength?) -> Track fails Problem {
  var track = Track {}
  for word in text.words() {
    mark = read_mark(word, tick_length)
    if mark.value != "|" {
      track.marks.push(mark)
    } else if track.end is none {
      (track.end, track.exact_end) = (mark.tick, mark.exact)
    } else {
      refuse("A track can only finish once.")
    }
  }

  track
}

fn read_mark(word: Str, tick_length: TickLength?) -> Mark fails Problem {
  (value, place) = word.cut_last('@')
  if place?.strip_suffix("ms") is some(written) {
    time =
      read_size(written) else refuse(`Write an exact time in whole milliseconds, as in "a@90ms".`)
    return Mark.at_time(time, value, needed(tick_length))
  }

  tick = read_size(place else "") else refuse(`Write an event as its value and tick, as in "a@3".`)
  Mark { tick, value }
}

fn read_size(text: Str) -> Size? { Size.of(try text.to_int()) }

fn needed(tick_length: TickLength?) -> TickLength fails Problem {
  tick_length else refuse(`Milliseconds need a tick length. Add a line such as "tick 50ms".`)
}

fn read_step(text: Str, above: [Row], tick_length: TickLength?) -> Step fails Problem {
  (name, rest) = text.trim().cut('(')
  operation = Operation.from_name(name.trim())
    else refuse("The operations are {Operation.all.map(it => it.name).join(", ")}.")

  usage = "Write that as {usage_of(operation)}."
  inside = rest?.strip_suffix(")") else refuse(usage)
  arguments = inside.split(',').list().map(argument => argument.trim())
  match (operation.setting, arguments[..]) {
    (:nothing, [first, second]) if operation.reads_two() => {
      Step { operation, first: find_row(first, above), second: find_row(second, above) }
    }
    (:nothing, [first]) if not operation.reads_two() => {
      Step { operation, first: find_row(first, above) }
    }
    (:count, [first, count]) => {
      Step { operation, first: find_row(first, above), amount: read_amount(count) }
    }
    (:ticks | :latencies, [first, wait]) => {
      Step { operation, first: find_row(first, above), amount: read_wait(wait, tick_length) }
    }
    (:latencies, [first, one, other]) => {
      (amount, other_amount) = (read_wait(one, tick_length), read_wait(other, tick_length))
      Step { operation, first: find_row(first, above), amount, other_amount }
    }
    else => refuse(usage)
  }
}

fn usage_of(operation: Operation) -> Text {
  arguments = match operation.setting {
    :nothing => if operation.reads_two() { "row, row" } else { "row" }
    :count => "row, count"
    :ticks | :latencies => "row, ticks"
  }

  "{operation.name}({arguments})"
}

fn find_row(name: Str, above: [Row]) -> Size fails Problem {
  above.find_where(row => row.name == name) else refuse("No row above is called “{name}”.")
}

fn read_wait(text: Str, tick_length: TickLength?) -> Amount fails Problem {
  written = text.strip_suffix("ms") else return read_amount(text)
  size = needed(tick_length)
  if read_size(written.trim()) is some(time) and whole_ticks(time, size) is some(ticks) {
    return ticks
  }

  refuse("“{text}” should be a whole number of {size} ms ticks, from 1 to {max_amount}.")
}

fn read_amount(text: Str) -> Amount fails Problem {
  if text.to_int() is some(number) and Amount.of(number) is some(amount) { return amount }
  refuse("“{text}” should be a number from 1 to {max_amount}.")
}

fn refuse(message: Str) -> never fails Problem { fail Problem { message } }
