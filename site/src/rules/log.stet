// Puts a pasted log on a bench. Each line has a time in milliseconds, a track's name and a value.
//
//     1736412345000    keys  c
//     1736412345420.9  keys  cat
//     1736412346000    keys  |
import ./bench { Bench, Mark, Problem, Track, max_events, max_length }
import ./exact
import ./millis { TickLength, nearest_tick }
import ./recipe { Mistake }
import ./run { Run }
import ./stack

// A line of the log. `number` counts from 1, and counts the blank lines too.
data Line { number: Size, time: Size, name: Text, value: Text }

// `tick_length` is the bench's own, or else the one that came with the log.
pub fn pasted(bench: Bench, text: Str, tick_length: TickLength) -> Bench fails Mistake {
  require (bench.tick_length else tick_length) == tick_length

  lines = read_lines(text)
  var named = bench, tracks = Map<Text, Track>()
  for line in lines {
    if not tracks.has(line.name) { named = with_track_for(named, line) }
    place(edit tracks.get_or_insert(line.name, Track {}), line, tick_length)
  }

  for line in lines {
    if tracks[line.name].exact_end is some(end) and line.time > end {
      refuse(line, "{line.name} finishes at {end} ms, and this comes later, at {line.time} ms.")
    }
  }

  with_tracks(named, tracks, tick_length) catch problem {
    fail Mistake { message: problem.message, line: none }
  }
}

// The earliest time becomes 0.
fn read_lines(text: Str) -> List<Line> fails Mistake {
  var lines = List<Line>()
  for index, line in text.lines() {
    if not line.is_blank() { lines.push(read_line(line, index + 1)) }
  }

  earliest = lines.map(line => line.time).min()
    else fail Mistake { message: "The log is empty.", line: none }
  for edit line in lines { line.time -= earliest }
  lines
}

fn read_line(text: Str, number: Size) -> Line fails Mistake {
  [written, name, value] = text.words().list()[..] else fail Mistake {
    message: `Write a time, a track and a value, as in "290 keys ca".`,
    line: number,
  }

  time = read_time(written) else fail Mistake {
    message: "A time is a number of milliseconds, such as 290 or 420.9.",
    line: number,
  }

  if value != "|" and not bench.is_value(value) {
    fail Mistake { message: bench.value_rule, line: number }
  }

  Line { number, time, name, value }
}

// The fraction is dropped as text, since a float could round a long one up.
fn read_time(text: Str) -> Size? {
  (whole, fraction) = text.cut('.')
  if fraction is some(digits) and not digits.bytes.all(byte => byte.is_digit()) { return none }
  Size.of(try whole.parse_digits(10))
}

fn with_track_for(bench: Bench, line: Line) -> Bench fails Mistake {
  if bench.rows.first_where(row => row.name == line.name) is some(row) {
    if row.body is :step(_) {
      refuse(line, "{line.name} is a step, and a log can only fill tracks.")
    }

    return bench
  }

  {
    added = stack.add_track(bench)
    stack.with_name(added.bench, added.row, line.name)
  } catch problem {
    refuse(line, problem.message)
  }
}

fn place(edit track: Track, line: Line, tick_length: TickLength) fails Mistake {
  mark = Mark.at_time(line.time, line.value, tick_length)
  if mark.tick > max_length {
    refuse(
      line,
      "At {line.time} ms, this is past tick {max_length}, where the longest timeline ends. A longer tick would make room.",
    )
  }

  if line.value == "|" {
    if track.end is not none { refuse(line, "A track can only finish once.") }
    (track.end, track.exact_end) = (mark.tick, mark.exact)
  } else {
    if track.marks.size == max_events { refuse(line, "A track has room for {max_events} events.") }
    track.marks.push(mark)
  }
}

// The tracks all change at once, since a step may have no room for one's new events beside
// another's old ones.
fn with_tracks(bench: Bench, tracks: Map<Text, Track>, tick_length: TickLength) -> Bench
    fails Problem {
  var rows = copy bench.rows, length = bench.length
  for edit row in rows {
    track = tracks.get(row.name) else continue
    row.body = :track(Track {
      ..track,
      marks: track.marks.sorted_by(mark => exact.time_of(mark, tick_length)),
    })

    length = max(length, track.last_placed())
  }

  longest = Bench(bench.title, bench.note, max_length, rows, tick_length: tick_length)
  longest.with_length(max(length, last_timer_gone(Run(longest))))
}

// The tick in which the last timer fires or is canceled, or else the end of the timeline.
fn last_timer_gone(run: Run) -> Size {
  pending = run.lanes.filter_map(lane => lane.find_last_where(beat => not beat.timers.is_empty()))
  min(run.bench.length, pending.map(tick => tick + 1).max() else 0)
}

fn refuse(line: Line, message: Str) -> never fails Mistake {
  fail Mistake { message, line: line.number }
}
