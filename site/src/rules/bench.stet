// A bench is the whole example: input tracks, and the steps that are stacked beneath them.
//
// An edit, a pasted recipe and a link all make their Bench by `Bench.new`, so they're all held to
// the same checks.
import ./millis { TickLength, nearest_tick, sits_on }
import ./step { Step, max_amount }

pub const min_length = 10
pub const max_length = 120
pub const max_rows = 12
pub const max_name_size = 16
pub const max_value_size = 12

// Steps that combine can multiply events and their values, so that a dozen rows could hang the
// page. These limit what one row might send.
pub const max_events = 120
const max_values_in_event = 600

// An event that someone has placed. Those at the same tick are sent in the order of their list.
// `exact` is its time in milliseconds, if it was given one and hasn't left that tick since.
pub data Mark { tick: Size, value: Text, exact: Size? = none }

// A track that has no `end` stays open.
pub data Track { marks: List<Mark> = [], end: Size? = none, exact_end: Size? = none }

pub fn Mark.at_time(time: Size, value: Str, tick_length: TickLength) -> Mark {
  Mark { tick: nearest_tick(time, tick_length), value, exact: time }
}

// The tick of the last event or of the end, whichever is later.
pub fn Track.last_placed(self) -> Size {
  max(@end else 0, @marks.map(mark => mark.tick).max() else 0)
}

pub type Body = track(Track) | step(Step)

pub data Row { name: Text, body: Body }

// Why a bench or an edit was refused, in words for the person who made it.
pub data Problem { message: Text, row: Size? = none }

pub type Bench {
  pub readonly title: Text,
  pub readonly note: Text,
  // This is the last tick, and the first is 0.
  pub readonly length: Size,
  pub readonly rows: List<Row>,
  pub readonly tick_length: TickLength?,
}
  claim min_length <= @length <= max_length and 1 <= @rows.size <= max_rows
  // A step reads only from above, so there are no loops. It never gets one event twice.
  claim every index, row in @rows {
    if row.body is :step(step) { reads_above(step, index) and step.second != step.first }
  }
  claim every row in @rows {
    if row.body is :step(step) { step.operation.reads_two() == (step.second is not none) }
  }
  claim every row in @rows {
    if row.body is :step(step) {
      step.amount <= max_amount and (step.other_amount else 1) <= max_amount
    }
  }
  // No event is placed where it would never be sent.
  claim every row in @rows {
    if row.body is :track(track) { is_in_time(track, @length) }
  }
  // Only a bench with a tick length has exact times, and each is on its nearest tick.
  claim every row in @rows {
    if row.body is :track(track) {
      is_rounded(track.exact_end, track.end, @tick_length)
        and every mark in track.marks { is_rounded(mark.exact, mark.tick, @tick_length) }
    }
  }

pub spec fn is_in_time(track: Track, length: Int) -> Bool {
  last = track.end else length
  last <= length and every mark in track.marks { mark.tick <= last }
}

spec fn is_rounded(exact: Size?, tick: Size?, tick_length: TickLength?) -> Bool {
  time = exact else return true
  tick is some(at) and tick_length is some(size) and sits_on(time, at, size)
}

pub fn reads_above(step: Step, index: Size) -> Bool {
  step.first < index and (step.second is none or (step.second is some(second) and second < index))
}

pub fn Bench.new(
  title: Str,
  note: Str,
  length: Int,
  take rows: List<Row>,
  tick_length: TickLength? = none,
) -> Bench fails Problem {
  if not (min_length <= length <= max_length) {
    fail Problem { message: "A timeline is {min_length} to {max_length} ticks long." }
  }

  if rows.is_empty() {
    fail Problem { message: "A bench needs at least one track." }
  }

  if rows.size > max_rows {
    fail Problem { message: "A bench has room for {max_rows} rows." }
  }

  for index, _ in rows {
    if flaw_in_row(rows, index, length, tick_length) is some(message) {
      fail Problem { message, row: index }
    }
  }

  check_load(rows)
  Bench { title: one_line(title), note: one_line(note), length, rows, tick_length }
}

pub fn Bench.with_rows(self, take rows: List<Row>) -> Bench fails Problem {
  Bench(@title, @note, @length, rows, tick_length: @tick_length)
}

pub fn Bench.with_length(self, length: Int) -> Bench fails Problem {
  Bench(@title, @note, length, @rows, tick_length: @tick_length)
}

pub fn Bench.with_words(self, title: Str, note: Str) -> Bench fails Problem {
  Bench(title, note, @length, @rows, tick_length: @tick_length)
}

pub fn Bench.shown_title(self) -> Str {
  if @title.is_empty() { "Untitled bench" } else { @title }
}

pub fn Bench.track(self, row: Size) -> Track? {
  if (try @rows.get(row)).body is :track(track) { track } else { none }
}

pub fn Bench.step(self, row: Size) -> Step? {
  if (try @rows.get(row)).body is :step(step) { step } else { none }
}

// These two are for a caller that knows which kind of row it has.
pub fn Bench.track_at(self, row: Size) -> Track { @track(row) else panic("that row is a step") }

pub fn Bench.step_at(self, row: Size) -> Step { @step(row) else panic("that row is a track") }

pub fn Bench.tracks(self) -> List<Track> { @row_numbers().filter_map(row => @track(row)) }

pub fn Bench.steps(self) -> List<Step> { @row_numbers().filter_map(row => @step(row)) }

// The value of each event on every track.
pub fn Bench.placed_values(self) -> List<Text> {
  @tracks().flat_map(track => track.marks.map(mark => mark.value))
}

pub fn Bench.name(self, row: Size) -> Str { @rows[row].name }

// The steps that read this row.
pub fn Bench.readers(self, row: Size) -> List<Size> {
  @row_numbers().filter(other => @step(other) is some(step) and step.reads(row))
}

// A row that nothing reads is an output.
pub fn Bench.outputs(self) -> List<Size> { @row_numbers().filter(row => @readers(row).is_empty()) }

pub fn Bench.row_numbers(self) -> List<Size> { List.filled_by(@rows.size, row => row) }

fn one_line(text: Str) -> Text { text.words().list().join(" ") }

fn flaw_in_row(rows: [Row], index: Size, length: Size, tick_length: TickLength?) -> Text? {
  name = rows[index].name
  if not is_name(name) {
    return "A name is 1 to {max_name_size} letters, digits or underscores, from a to z."
  }

  if rows[..index].any(row => row.name == name) { return "There's already a row called {name}." }
  match rows[index].body {
    :track(track) => flaw_in_track(name, track, length) else flaw_in_times(name, track, tick_length)
    :step(step) => flaw_in_step(name, step, index)
  }
}

fn is_name(name: Str) -> Bool {
  1 <= name.size <= max_name_size
    and name.bytes.all(byte => byte is 'a'..='z' | 'A'..='Z' | '0'..='9' | '_')
}

pub const value_rule =
  "A value is 1 to {max_value_size} characters with no spaces, and can't be just a bar."

// A bar is kept for the end of a stream.
pub fn is_value(value: Str) -> Bool {
  1 <= value.char_count() <= max_value_size and value != "|" and value.bytes.all(byte => byte > ' ')
}

fn flaw_in_track(name: Str, track: Track, length: Size) -> Text? {
  if (track.end else 0) > length or track.marks.any(mark => mark.tick > length) {
    return "{name} would run past the end of the timeline, at tick {length}."
  }

  if track.end is some(end) and track.marks.any(mark => mark.tick > end) {
    return "{name} finishes at tick {end}, and a finished stream never emits again."
  }

  if track.marks.all(mark => is_value(mark.value)) { return none }
  value_rule
}

fn flaw_in_times(name: Str, track: Track, tick_length: TickLength?) -> Text? {
  if not is_nearest(track.exact_end, track.end, tick_length)
      or not track.marks.all(mark => is_nearest(mark.exact, mark.tick, tick_length)) {
    return "{name} has an exact time that isn't on its nearest tick."
  }

  end = try track.exact_end
  if track.marks.all(mark => (mark.exact else end) <= end) { return none }
  "{name} finishes at {end} ms, and a finished stream never emits again."
}

fn is_nearest(exact: Size?, tick: Size?, tick_length: TickLength?) -> Bool {
  time = exact else return true
  tick_length is some(size) and tick == nearest_tick(time, size)
}

fn flaw_in_step(name: Str, step: Step, index: Size) -> Text? {
  if not reads_above(step, index) { return "{name} can only read rows that are above it." }
  if step.second == step.first { return "{name} needs two different rows to read." }
  if max(step.amount, step.other_amount else 1) > max_amount {
    return "A setting is from 1 to {max_amount}."
  }

  if step.operation.reads_two() == (step.second is not none) { return none }
  "{step.operation.name} reads {if step.operation.reads_two() { "two rows" } else { "one row" }}."
}

// The most events that a row could send, and the most values that one of them could carry.
data Load { events: Int, values: Int }

fn check_load(rows: [Row]) fails Problem {
  var loads = List<Load>()
  for index, row in rows {
    load = match row.body {
      :track(track) => Load { events: track.marks.size, values: 1 }
      :step(step) => step_load(step, loads[step.first], loads[step.second else step.first])
    }

    if load.events > max_events or load.values > max_values_in_event {
      fail Problem { message: "That's more than {row.name} has room to show.", row: index }
    }

    loads.push(load)
  }
}

fn step_load(step: Step, first: Load, second: Load) -> Load {
  events = first.events + second.events
  match step.operation {
    :merge => Load { events, values: max(first.values, second.values) }
    :combine | :zip => Load { events, values: first.values + second.values }
    :batch => Load { ..first, values: first.events * first.values }
    :timeout => Load { events: first.events + 1, values: max(first.values, 1) }
    else => first
  }
}
