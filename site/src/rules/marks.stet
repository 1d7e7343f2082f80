// Edits to the events on a track. Each makes a new bench, or fails and leaves the old one alone.
import ./bench { Bench, Mark, Problem, Track }
import ./event { EventId }

// A placed event, by its track and its place in that track's list. Unlike an EventId, this stays
// the same while the event is moved.
pub data MarkId { row: Size, index: Size }

pub fn get(bench: Bench, id: MarkId) -> Mark? { (try bench.track(id.row)).marks.get(id.index) }

// Every placed event, by track and then in the order that they were placed.
pub fn all(bench: Bench) -> List<MarkId> {
  claim every id: MarkId { result.has(id) == (get(bench, id) is not none) }

  var found = List<MarkId>()
  for row in 0..bench.rows.size {
    for index in 0..(bench.track(row)?.marks.size else 0) {
      invariant every id: MarkId {
        found.has(id)
          == ((id.row < row and get(bench, id) is not none) or (id.row == row and id.index < index))
      }

      found.push(MarkId { row, index })
    }
  }

  found
}

pub fn event_of(bench: Bench, id: MarkId) -> EventId? {
  track = try bench.track(id.row)
  if id.index < track.marks.size { event_on(track, id) } else { none }
}

pub fn event_on(track: Track, id: MarkId) -> EventId {
  tick = track.marks[id.index].tick
  EventId { row: id.row, tick, turn: track.marks[..id.index].count(mark => mark.tick == tick) }
}

pub fn mark_of(bench: Bench, id: EventId) -> MarkId? {
  marks = (try bench.track(id.row)).marks
  together =
    List.filled_by(marks.size, index => index).filter(index => marks[index].tick == id.tick)
  MarkId { row: id.row, index: try together.get(id.turn) }
}

// The latest tick that an event on this track can have.
pub fn last_tick(bench: Bench, row: Size) -> Size { bench.track(row)?.end else bench.length }

// The earliest tick that this track can finish at.
pub fn earliest_end(bench: Bench, row: Size) -> Size {
  bench.track_at(row).marks.map(mark => mark.tick).max() else 0
}

// The first letter that no track has used, so that a new event is easy to tell apart.
pub fn fresh_value(bench: Bench) -> Text {
  used = bench.placed_values()
  letters = List.filled_by(26, at => "{Char(u8('a' + at))}")
  letters.first_where(letter => not used.has(letter)) else "{used.size + 1}"
}

pub fn add(bench: Bench, row: Size, mark: Mark) -> Bench fails Problem {
  changed(bench, row, (edit track) => track.marks.push(mark))
}

pub fn moved(bench: Bench, id: MarkId, tick: Size) -> Bench fails Problem {
  claim if succeeds { is_moved(bench, result, id, tick) }

  // It keeps its exact time until it's moved to another tick.
  claim if succeeds and get(bench, id) is some(mark) {
    get(result, id)?.exact == if mark.tick == tick { mark.exact } else { none }
  }

  changed(bench, id.row, (edit track) => {
    edit mark = track.marks[id.index]
    if mark.tick != tick { mark = Mark { tick, value: mark.value } }
  })
}

// Whether `after` is `before` with this event at `tick`, and its rows otherwise as they were in
// all but their exact times. The event keeps its place in the list, which settles its ties.
pub spec fn is_moved(before: Bench, after: Bench, id: MarkId, tick: Int) -> Bool {
  was = before.track(id.row) else return false
  now = after.track(id.row) else return false
  after.length == before.length
    and after.rows.size == before.rows.size
    and (every at, row in after.rows { row.name == before.rows[at].name })
    and (every at, row in after.rows { at == id.row or row.body == before.rows[at].body })
    and now.end == was.end
    and now.marks.size == was.marks.size
    and id.index < now.marks.size
    and every at, mark in now.marks {
      mark.value == was.marks[at].value
        and mark.tick == if at == id.index { tick } else { was.marks[at].tick }
    }
}

pub fn with_value(bench: Bench, id: MarkId, value: Str) -> Bench fails Problem {
  changed(bench, id.row, (edit track) => track.marks[id.index].value = value)
}

pub fn without(bench: Bench, id: MarkId) -> Bench fails Problem {
  changed(bench, id.row, (edit track) => _ = track.marks.remove(id.index))
}

pub fn with_end(bench: Bench, row: Size, end: Size?) -> Bench fails Problem {
  changed(bench, row, (edit track) => {
    if track.end != end { track = Track { marks: track.marks, end } }
  })
}

// Takes away the track's events and its end.
pub fn cleared(bench: Bench, row: Size) -> Bench fails Problem {
  changed(bench, row, (edit track) => track = Track {})
}

fn changed(bench: Bench, row: Size, change: fn(edit Track)) -> Bench fails Problem {
  var track = bench.track_at(row), rows = copy bench.rows
  change(edit track)
  rows[row].body = :track(track)
  bench.with_rows(rows)
}
