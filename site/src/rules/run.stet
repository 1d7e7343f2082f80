// Plays a whole bench, and keeps every row's Beat for every tick.
import ./beat { Beat }
import ./bench { Bench, Body, Row, Track, is_in_time, reads_above }
import ./event { Event, EventId }
import ./operations { first_beat }
import ./tick { Feed, play_tick }

// A row's Beats, from tick 0 on.
pub type Lane = List<Beat>

pub type Run { pub readonly bench: Bench, pub readonly lanes: List<Lane> }
  claim @lanes.size == @bench.rows.size
  claim every row, lane in @lanes {
    lane.size == @bench.length + 1 and is_played(@bench.rows[row].body, row, @lanes[..row], lane)
  }

// Whether these are the lanes that come of playing some rows as a Run does, one tick at a time, and
// going on past all that's placed until no timer is left.
pub spec fn is_played_out(rows: [Row], lanes: [Lane]) -> Bool {
  lanes.size == rows.size and every row, lane in lanes {
    lane.size == lanes[0].size
      and lane.size > 0
      and is_playable(rows[row].body, row, lane.size - 1)
      and is_played(rows[row].body, row, lanes[..row], lane)
      and lane[lane.size - 1].timers.is_empty()
  }
}

spec fn is_playable(body: Body, row: Size, length: Int) -> Bool {
  match body {
    :track(track) => is_in_time(track, length)
    :step(step) => reads_above(step, row)
  }
}

spec fn is_played(body: Body, row: Size, above: [Lane], lane: [Beat]) -> Bool {
  every tick, beat in lane {
    beat.row == row
      and beat.tick == tick
      and next_beat(body, row, above, lane[..tick]) returns _
      and beat == next_beat(body, row, above, lane[..tick])
  }
}

pub fn Run.new(take bench: Bench) -> Run {
  claim result.bench == bench

  var lanes = List<Lane>()
  for row in 0..bench.rows.size {
    lanes.push(play_row(bench.rows[row].body, row, lanes, bench.length))
  }

  Run { bench, lanes }
}

pub fn Run.event(self, id: EventId) -> Event? {
  (try (try @lanes.get(id.row)).get(id.tick)).sent.get(id.turn)
}

// Whether this is an event that the step in `row` reads.
pub fn Run.is_offered(self, id: EventId, row: Size) -> Bool {
  @bench.step(row) is some(step) and step.reads(id.row) and @event(id) is not none
}

// Everything that a row sent, in order.
pub fn Run.events(self, row: Size) -> List<Event> { @lanes[row].flat_map(beat => beat.sent) }

// The same for every row, from the top down.
pub fn Run.all_events(self) -> List<Event> { @bench.row_numbers().flat_map(row => @events(row)) }

// The events that a row has neither used nor dropped when the timeline ends.
pub fn Run.still_waiting(self, row: Size) -> List<EventId> {
  @lanes[row][@bench.length].held.filter(held => not held.is_used).map(held => held.event.id)
}

fn play_row(body: Body, row: Size, above: [Lane], length: Size) -> Lane {
  claim result.size == length + 1 and is_played(body, row, above, result)

  var lane = List<Beat>()
  for _ in 0..length + 1 { lane.push(next_beat(body, row, above, lane)) }
  lane
}

// The Beat that follows a row's `past`. A step sees only its own last Beat, and what its sources do
// in this same tick.
fn next_beat(body: Body, row: Size, above: [Lane], past: [Beat]) -> Beat {
  tick = past.size
  match body {
    :track(track) => Beat.of_track(row, tick, values_at(track, tick), track.end)
    :step(step) => {
      start = if past.last() is some(last) { last.next() } else { first_beat(step, row) }
      play_tick(step, start, feed(above, step.first, tick), feed(above, step.second, tick))
    }
  }
}

pub fn values_at(track: Track, tick: Size) -> List<Text> {
  track.marks.filter(mark => mark.tick == tick).map(mark => mark.value)
}

fn feed(lanes: [Lane], source: Size?, tick: Size) -> Feed {
  row = source else return Feed {}
  Feed { events: lanes[row][tick].sent, is_finished: lanes[row][tick].is_finished() }
}
