// The time in milliseconds of all that's on a bench, and how that's kept when a tick's length
// changes.
import ./bench { Bench, Body, Mark, Problem, Row, Track, max_length, min_length }
import ./millis { TickLength, nearest_tick }
import ./step { Amount, FineAmount, Step, max_amount, whole_ticks }

// Whatever has no exact time counts as on its tick.
pub fn time_of(mark: Mark, tick_length: TickLength) -> Size {
  mark.exact else mark.tick * tick_length
}

// A track never ends before its last event, which may be later within the same tick.
fn end_time(track: Track, tick_length: TickLength) -> Size? {
  own = track.exact_end else (try track.end) * tick_length
  max(own, track.marks.map(mark => time_of(mark, tick_length)).max() else 0)
}

// The rows with their exact times forgotten.
pub fn in_ticks(rows: [Row]) -> List<Row> {
  claim have_same_ticks(rows, result)

  rows.map(row => Row {
    name: row.name,
    body: if row.body is :track(track) { :track(track_in_ticks(track)) } else { row.body },
  })
}

fn track_in_ticks(track: Track) -> Track {
  Track {
    marks: track.marks.map(mark => Mark { tick: mark.tick, value: mark.value }),
    end: track.end,
  }
}

// The bench's rows with ticks of 1 ms, and everything at the time that it counts as.
pub fn in_millis(bench: Bench, tick_length: TickLength) -> List<Row> {
  claim are_in_millis(bench.rows, tick_length, result)

  bench.rows.map(row => Row {
    name: row.name,
    body: match row.body {
      :track(track) => :track(track_in_millis(track, tick_length))
      :step(step) => :step(step_in_millis(step, tick_length))
    },
  })
}

pub spec fn are_in_millis(rows: [Row], tick_length: Int, fine: [Row]) -> Bool {
  fine.size == rows.size
    and every at, row in fine { is_in_millis(rows[at].body, tick_length, row.body) }
}

spec fn is_in_millis(body: Body, tick_length: Int, fine: Body) -> Bool {
  match (body, fine) {
    (:track(was), :track(now)) => now.marks.size == was.marks.size
      and (every at, mark in was.marks {
        now.marks[at].value == mark.value and now.marks[at].tick == counts_as(mark, tick_length)
      })
      and now.end == ends_at(was, tick_length)
    (:step(was), :step(now)) => is_scaled(was, tick_length, now, 1)
    else => false
  }
}

fn track_in_millis(track: Track, tick_length: TickLength) -> Track {
  marks = track.marks.map(mark => Mark { tick: time_of(mark, tick_length), value: mark.value })
  Track { marks, end: end_time(track, tick_length) }
}

fn step_in_millis(step: Step, tick_length: TickLength) -> Step {
  if not step.operation.is_timed() { return step }
  other_amount = step.other_amount.map(other => FineAmount(other * tick_length))
  Step { ..step, amount: step.amount * tick_length, other_amount }
}

pub fn with_tick_length(bench: Bench, wanted: TickLength?) -> Bench fails Problem {
  claim if succeeds {
    result.tick_length == wanted and result.rows.size == bench.rows.size
  }

  // A change keeps every time and every setting, in milliseconds, and never alters an exact time.
  claim if succeeds and bench.tick_length is some(from) and wanted is some(to) {
    result.length * to >= bench.length * from and are_retimed(bench.rows, from, result.rows, to)
  }

  // Giving a bench its first tick length, or removing it, changes no tick.
  claim if succeeds and (bench.tick_length is none or wanted is none) {
    result.length == bench.length and have_same_ticks(bench.rows, result.rows)
  }

  if wanted == bench.tick_length { return bench }
  if bench.tick_length is some(from) and wanted is some(to) {
    return retimed(bench, from, to) catch problem {
      fail Problem { message: "A tick can't be {to} ms here: {problem.message}" }
    }
  }

  Bench(bench.title, bench.note, bench.length, in_ticks(bench.rows), tick_length: wanted)
}

// Whether these differ in nothing but their exact times.
pub spec fn have_same_ticks(one: [Row], other: [Row]) -> Bool {
  one.size == other.size and every at, row in other {
    row.name == one[at].name and keeps_ticks(one[at].body, row.body)
  }
}

pub spec fn keeps_ticks(before: Body, after: Body) -> Bool {
  :track(was) = before else return after == before
  :track(now) = after else return false
  now.end == was.end and now.marks.size == was.marks.size and every at, mark in now.marks {
    mark.tick == was.marks[at].tick and mark.value == was.marks[at].value
  }
}

spec fn are_retimed(before: [Row], from: Int, after: [Row], to: Int) -> Bool {
  after.size <= before.size and every at, row in after {
    row.name == before[at].name and keeps_times(before[at].body, from, row.body, to)
  }
}

spec fn keeps_times(before: Body, from: Int, after: Body, to: Int) -> Bool {
  match (before, after) {
    (:track(was), :track(now)) => now.marks.size == was.marks.size
      and (every at, mark in was.marks {
        now.marks[at].value == mark.value
          and counts_as(now.marks[at], to) == counts_as(mark, from)
          and (mark.exact is none or now.marks[at].exact == mark.exact)
      })
      and (was.exact_end is none or now.exact_end == was.exact_end)
      and ends_at(now, to) == ends_at(was, from)
    (:step(was), :step(now)) => is_scaled(was, from, now, to)
    else => false
  }
}

// These two are kept apart from `time_of` and `end_time`, so that a slip there can't weaken a
// claim.
spec fn counts_as(mark: Mark, tick_length: Int) -> Int {
  if mark.exact is some(time) { time } else { mark.tick * tick_length }
}

spec fn ends_at(track: Track, tick_length: Int) -> Int? {
  end = track.end else return none
  own = if track.exact_end is some(time) { time } else { end * tick_length }
  max(own, track.marks.map(mark => counts_as(mark, tick_length)).max() else 0)
}

// Whether the second step is the first, with each wait lasting as many milliseconds.
spec fn is_scaled(was: Step, from: Int, now: Step, to: Int) -> Bool {
  if was.operation.setting is :nothing | :count { return now == was }
  now == Step { ..was, amount: now.amount, other_amount: now.other_amount }
    and now.amount * to == was.amount * from
    and if was.operation.setting == :latencies {
      (now.other_amount else 0) * to == (was.other_amount else 0) * from
    }
}

fn retimed(bench: Bench, from: TickLength, to: TickLength) -> Bench fails Problem {
  claim if succeeds {
    result.tick_length == to
      and result.length * to >= bench.length * from
      and result.rows.size == bench.rows.size
      and are_retimed(bench.rows, from, result.rows, to)
  }

  var rows = List<Row>(), length = max(min_length, (bench.length * from).ceil_div(to))
  for at, row in bench.rows {
    invariant rows.size == at and are_retimed(bench.rows, from, rows, to)

    body: Body = match row.body {
      :track(track) => :track(retimed_track(track, from, to))
      :step(step) => :step(retimed_step(row.name, step, from, to))
    }

    if body is :track(track) { length = max(length, track.last_placed()) }
    rows.push(Row { name: row.name, body })
  }

  if length > max_length {
    fail Problem {
      message: "the timeline would need {length} ticks, and has room for {max_length}.",
    }
  }

  Bench(bench.title, bench.note, length, rows, tick_length: to)
}

fn retimed_track(track: Track, from: TickLength, to: TickLength) -> Track {
  proved require track.exact_end is none or track.end is not none
  claim keeps_times(:track(track), from, :track(result), to)

  marks = track.marks.map(mark => {
    time = time_of(mark, from)
    Mark { tick: nearest_tick(time, to), value: mark.value, exact: kept(mark.exact, time, to) }
  })

  end = track.exact_end else end_time(track, from) else return Track { marks }
  Track { marks, end: nearest_tick(end, to), exact_end: kept(track.exact_end, end, to) }
}

// What had no exact time needs one once it falls between two ticks.
fn kept(exact: Size?, time: Size, tick_length: TickLength) -> Size? {
  if time % tick_length == 0 { exact } else { time }
}

// A step remembers the settings of its earlier operations, which mustn't get a change refused.
fn retimed_step(name: Str, step: Step, from: TickLength, to: TickLength) -> Step fails Problem {
  claim if succeeds { is_scaled(step, from, result, to) }

  var changed = step
  if step.operation.is_timed() { changed.amount = retimed_wait(name, step.amount * from, to) }
  if step.operation.setting == :latencies and step.other_amount is some(other) {
    changed.other_amount = retimed_wait(name, other * from, to)
  }

  changed
}

fn retimed_wait(name: Str, time: Size, tick_length: TickLength) -> Amount fails Problem {
  whole_ticks(time, tick_length) else fail Problem {
    message: "the {time} ms of {name} wouldn't be a whole number of ticks, from 1 to {max_amount}.",
  }
}
