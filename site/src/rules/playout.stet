// Plays some rows until no timer is left, which can take millions of ticks if each is 1 ms. So
// unlike a Run, this skips the ticks in which a row has nothing to do, and keeps only what's sent
// and dropped.
import ./beat { Beat }
import ./bench { Row, Track }
import ./event { Drop, Event }
import ./operations { first_beat }
import ./run { Lane, is_played_out, values_at }
import ./step { Step }
import ./tick { Feed, play_tick }

part proofs/playout

// All that a row ever sends and drops, and the tick that it finishes at.
pub type Stream {
  pub readonly events: List<Event> = [],
  pub readonly drops: List<Drop> = [],
  pub readonly end: Size? = none,
}
  claim is_in_order(@events)

spec fn is_in_order(events: [Event]) -> Bool {
  every later, event in events {
    every earlier in 0..later { events[earlier].id.tick <= event.id.tick }
  }
}

pub spec fn Stream.sums_up(self, lane: [Beat]) -> Bool {
  @events == lane.flat_map(beat => beat.sent)
    and @drops == lane.flat_map(beat => beat.dropped)
    and @end == lane.last()?.ending?.tick
}

// It's given just the rows, so the length of the timeline can't come into it.
pub fn streams_of(rows: [Row]) -> List<Stream> {
  claim result.size == rows.size
  claim are_right(result, rows)

  var streams = List<Stream>()
  for row in 0..rows.size { streams.push(stream_of(rows, row, streams)) }
  streams
}

// Whether skipping has changed nothing, so that these are the streams that playing every tick
// gives.
pub spec fn are_right(streams: [Stream], rows: [Row]) -> Bool {
  every lanes: List<Lane> {
    if is_played_out(rows, lanes) {
      every row, stream in streams { row < lanes.size and stream.sums_up(lanes[row]) }
    }
  }
}

fn stream_of(rows: [Row], row: Size, above: [Stream]) -> Stream {
  proved require above.size == row and row < rows.size and are_right(above, rows)
  claim every lanes: List<Lane> {
    if is_played_out(rows, lanes) { result.sums_up(lanes[row]) }
  }

  match rows[row].body {
    :track(track) => of_track(track, row)
    :step(step) => {
      second = if step.second is some(source) { above[source] } else { Stream {} }
      proof streams_feed_as_lanes_do(rows, above, step, second)
      of_step(step, row, above[step.first], second)
    }
  }
}

fn of_track(track: Track, row: Size) -> Stream {
  claim every lane: Lane {
    if is_track_lane(track, row, lane) { result.sums_up(lane) }
  }

  var events = List<Event>(), from: Size = 0
  while next_placed(track, from) is some(tick) {
    invariant is_in_order(events) and every event in events { event.id.tick < from }
    invariant every lane: Lane {
      if is_track_lane(track, row, lane) { from <= lane.size and events == sent_in(lane[..from]) }
    }

    proof track_is_silent(track, row, from, tick)
    events.extend(Beat.of_track(row, tick, values_at(track, tick), track.end).sent)
    from = tick + 1
  }

  proof track_falls_silent(track, row, from)
  Stream { events, end: track.end }
}

fn next_placed(track: Track, from: Size) -> Size? {
  claim if result is some(tick) {
    tick >= from and any mark in track.marks { mark.tick == tick }
  }

  claim every mark in track.marks {
    mark.tick < from or (result is some(tick) and tick <= mark.tick)
  }

  track.marks.map(mark => mark.tick).filter(tick => tick >= from).min()
}

fn of_step(step: Step, row: Size, first: Stream, second: Stream) -> Stream {
  claim every lane: Lane {
    if is_step_lane(step, row, first, second, lane) { result.sums_up(lane) }
  }

  var now = play_tick(step, first_beat(step, row), first.feed(0), second.feed(0))
  var events = copy now.sent, drops = copy now.dropped
  while next_busy_tick(now, first, second) is some(tick) {
    invariant is_in_order(events) and every event in events { event.id.tick <= now.tick }
    invariant every lane: Lane {
      if is_step_lane(step, row, first, second, lane) { has_reached(now, events, drops, lane) }
    }

    proof skipping_is_safe(step, row, first, second, now, tick)
    now = play_tick(step, now.skipped_to(tick), first.feed(tick), second.feed(tick))
    events.extend(now.sent)
    drops.extend(now.dropped)
  }

  proof stopping_is_safe(step, row, first, second, now)
  Stream { events, drops, end: now.ending?.tick }
}

fn Stream.feed(self, tick: Size) -> Feed {
  Feed {
    events: @events.filter(event => event.id.tick == tick),
    is_finished: @end is some(end) and end <= tick,
  }
}

// The next tick in which a timer is due, or a source sends something or finishes.
fn next_busy_tick(now: Beat, first: Stream, second: Stream) -> Size? {
  claim if result is some(tick) { tick > now.tick and is_busy(now, first, second, tick) }
  claim every tick: Size {
    if now.tick < tick and is_busy(now, first, second, tick) {
      result is some(next) and next <= tick
    }
  }

  due = now.timers.map(timer => timer.due).filter(tick => tick > now.tick).min()
  earlier(due, earlier(first.next_after(now.tick), second.next_after(now.tick)))
}

fn Stream.next_after(self, now: Size) -> Size? {
  claim if result is some(tick) { tick > now and @is_busy(tick) }
  claim every tick: Size {
    if now < tick and @is_busy(tick) { result is some(next) and next <= tick }
  }

  sends = @events.first_where(event => event.id.tick > now)?.id.tick
  if @end is some(end) and end > now { earlier(sends, end) } else { sends }
}

fn earlier(one: Size?, other: Size?) -> Size? {
  a = one else return other
  min(a, other else a)
}
