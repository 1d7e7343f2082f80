// Why skipping a row's idle ticks changes nothing. None of this is run.
part of playout

spec fn sent_in(lane: [Beat]) -> [Event] { lane.flat_map(beat => beat.sent) }

spec fn dropped_in(lane: [Beat]) -> [Drop] { lane.flat_map(beat => beat.dropped) }

spec fn Stream.is_busy(self, tick: Int) -> Bool {
  @end == tick or any event in @events { event.id.tick == tick }
}

spec fn is_busy(now: Beat, first: Stream, second: Stream, tick: Int) -> Bool {
  first.is_busy(tick) or second.is_busy(tick) or any timer in now.timers { timer.due == tick }
}

spec fn Stream.is_over_by(self, ticks: Int) -> Bool {
  (@end else -1) < ticks and every event in @events { event.id.tick < ticks }
}

// Every tick of a track, until after its last event and its end.
spec fn is_track_lane(track: Track, row: Size, lane: [Beat]) -> Bool {
  (track.end else 0) < lane.size
    and (every mark in track.marks { mark.tick < lane.size })
    and every tick, beat in lane {
      beat.tick == tick
        and beat == Beat.of_track(row, beat.tick, values_at(track, beat.tick), track.end)
    }
}

// Every tick of a step, until its sources have fallen silent and it has no timer left.
spec fn is_step_lane(step: Step, row: Size, first: Stream, second: Stream, lane: Lane) -> Bool {
  lane.last()?.timers.is_empty() == true
    and first.is_over_by(lane.size)
    and second.is_over_by(lane.size)
    and every tick, beat in lane {
      beat.tick == tick
        and beat_after(step, row, first, second, lane[..tick]) returns _
        and beat == beat_after(step, row, first, second, lane[..tick])
    }
}

fn beat_after(step: Step, row: Size, first: Stream, second: Stream, past: [Beat]) -> Beat {
  start = if past.last() is some(last) { last.next() } else { first_beat(step, row) }
  play_tick(step, start, first.feed(past.size), second.feed(past.size))
}

spec fn has_reached(now: Beat, events: [Event], drops: [Drop], lane: [Beat]) -> Bool {
  now.tick < lane.size
    and now == lane[now.tick]
    and events == sent_in(lane[..now.tick + 1])
    and drops == dropped_in(lane[..now.tick + 1])
}

// A track sends nothing from one tick until the next on which something is placed.
proof fn track_is_silent(track: Track, row: Size, from: Size, to: Size) {
  require from <= to and every mark in track.marks { mark.tick < from or to <= mark.tick }
  claim every lane: Lane {
    if is_track_lane(track, row, lane) and to <= lane.size {
      sent_in(lane[..to]) == sent_in(lane[..from])
    }
  }
}

proof fn track_falls_silent(track: Track, row: Size, from: Size) {
  require every mark in track.marks { mark.tick < from }
  claim every lane: Lane {
    if is_track_lane(track, row, lane) and from <= lane.size {
      sent_in(lane) == sent_in(lane[..from])
    }
  } by {
    if is_track_lane(track, row, lane) and from <= lane.size {
      track_stays_silent(track, row, lane, from, lane.size)
    }
  }
}

proof fn track_stays_silent(track: Track, row: Size, lane: [Beat], from: Size, to: Size) {
  require is_track_lane(track, row, lane) and from <= to <= lane.size
  require every mark in track.marks { mark.tick < from or to <= mark.tick }
  decreases to
  claim sent_in(lane[..to]) == sent_in(lane[..from])

  if to > from { track_stays_silent(track, row, lane, from, to - 1) }
}

// Until it's next busy, a step sends and drops nothing, and stays as it is.
proof fn idles(
  step: Step,
  row: Size,
  first: Stream,
  second: Stream,
  lane: Lane,
  from: Size,
  to: Size,
) {
  require is_step_lane(step, row, first, second, lane) and from <= to < lane.size
  require every tick in from + 1..=to { not is_busy(lane[from], first, second, tick) }
  decreases to
  claim to == from or lane[to] == lane[from].skipped_to(to)
  claim sent_in(lane[..to + 1]) == sent_in(lane[..from + 1])
  claim dropped_in(lane[..to + 1]) == dropped_in(lane[..from + 1])

  if to > from {
    idles(step, row, first, second, lane, from, to - 1)
    idles_for_a_tick(step, row, first, second, lane, to)
  }
}

proof fn idles_for_a_tick(
  step: Step,
  row: Size,
  first: Stream,
  second: Stream,
  lane: Lane,
  now: Size,
) {
  require is_step_lane(step, row, first, second, lane) and 0 < now < lane.size
  require not is_busy(lane[now - 1], first, second, now)
  claim lane[now] == lane[now - 1].next()

  prove first.feed(now).events.is_empty() and second.feed(now).events.is_empty()
  prove not tick.has_yet_to_finish(lane[now - 1], step, first.feed(now - 1), second.feed(now - 1))
  prove not tick.has_yet_to_finish(lane[now - 1].next(), step, first.feed(now), second.feed(now))
}

// A lane that has got to `now` reaches the next busy tick, and begins it as if it had skipped
// there.
proof fn skipping_is_safe(
  step: Step,
  row: Size,
  first: Stream,
  second: Stream,
  now: Beat,
  to: Size,
) {
  require now.tick < to and is_busy(now, first, second, to)
  require every tick in now.tick + 1..to { not is_busy(now, first, second, tick) }
  claim every lane: Lane {
    if is_step_lane(step, row, first, second, lane) and lane.get(now.tick) == now {
      to < lane.size
        and lane[to - 1].next() == now.skipped_to(to)
        and sent_in(lane[..to + 1]) == sent_in(lane[..now.tick + 1]) + lane[to].sent
        and dropped_in(lane[..to + 1]) == dropped_in(lane[..now.tick + 1]) + lane[to].dropped
    }
  } by {
    if is_step_lane(step, row, first, second, lane) and lane.get(now.tick) == now {
      idles(step, row, first, second, lane, now.tick, min(to, lane.size) - 1)
    }
  }
}

// With no busy tick to come, the rest of the lane adds nothing.
proof fn stopping_is_safe(step: Step, row: Size, first: Stream, second: Stream, now: Beat) {
  require every tick: Size { tick <= now.tick or not is_busy(now, first, second, tick) }
  claim every lane: Lane {
    if is_step_lane(step, row, first, second, lane) and lane.get(now.tick) == now {
      sent_in(lane) == sent_in(lane[..now.tick + 1])
        and dropped_in(lane) == dropped_in(lane[..now.tick + 1])
        and lane.last()?.ending == now.ending
    }
  } by {
    if is_step_lane(step, row, first, second, lane) and lane.get(now.tick) == now {
      idles(step, row, first, second, lane, now.tick, lane.size - 1)
    }
  }
}

// The step below the streams `above` is shown the same of them as a Run shows it of their lanes.
proof fn streams_feed_as_lanes_do(rows: [Row], above: [Stream], step: Step, second: Stream) {
  require above.size < rows.size and rows[above.size].body == :step(step) and are_right(above, rows)
  require if step.second is some(source) {
    above.get(source) == second
  } else {
    second == Stream {}
  }

  claim every lanes: List<Lane> {
    if is_played_out(rows, lanes) {
      is_step_lane(step, above.size, above[step.first], second, lanes[above.size])
    }
  } by {
    if is_played_out(rows, lanes) {
      feeds_as_its_lane_does(rows, lanes, step.first, above[step.first])
      if step.second is some(source) { feeds_as_its_lane_does(rows, lanes, source, second) }
    }
  }
}

proof fn feeds_as_its_lane_does(rows: [Row], lanes: [Lane], row: Size, stream: Stream) {
  require is_played_out(rows, lanes) and row < lanes.size and stream.sums_up(lanes[row])
  claim stream.is_over_by(lanes[row].size)
  claim every tick, beat in lanes[row] {
    stream.feed(tick) == Feed { events: beat.sent, is_finished: beat.is_finished() }
  }

  spec lane = lanes[row]
  prove every tick, beat in lane { beat.tick == tick }
  prove every tick, beat in lane { stream.feed(tick).events == beat.sent } by {
    sent_by_tick(lane, tick)
  }

  prove every tick, beat in lane { stream.feed(tick).is_finished == beat.is_finished() } by {
    ending_is_kept(rows, lanes, row, tick, lane.size - 1)
  }
}

proof fn sent_by_tick(lane: [Beat], tick: Size) {
  require every at, beat in lane { beat.tick == at }
  decreases lane.size
  claim every event in sent_in(lane) { event.id.tick < lane.size }
  claim sent_in(lane).filter(event => event.id.tick == tick)
    == if tick < lane.size { lane[tick].sent } else { [] }

  if lane.size > 0 {
    sent_by_tick(lane[..lane.size - 1], tick)
    spec last = lane[lane.size - 1]
    prove sent_in(lane) == sent_in(lane[..lane.size - 1]) + last.sent
    prove every event in last.sent { event.id.tick == lane.size - 1 }
  }
}

proof fn ending_is_kept(rows: [Row], lanes: [Lane], row: Size, tick: Size, later: Size) {
  require is_played_out(rows, lanes) and row < lanes.size and tick <= later < lanes[row].size
  decreases later
  claim lanes[row][tick].is_finished() == (lanes[row][later].ending is some(it) and it.tick <= tick)

  if later > tick { ending_is_kept(rows, lanes, row, tick, later - 1) }
}
