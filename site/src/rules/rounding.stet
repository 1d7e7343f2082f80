// Finds where rounding to ticks changes the answer. The bench is played by its ticks and again at
// its exact times, each until no timer is left, and the two are compared.
import ./bench { Bench, Row }
import ./event { EventId }
import ./exact
import ./lineage { is_part_of, with_parts }
import ./marks { MarkId }
import ./playout { Stream }
import ./slide { is_read }

// The outputs that an input reaches and the steps that drop it, counting whatever is made from it,
// but not a "timeout" that follows it.
pub data Result { reaches: List<Size>, dropped_by: List<Size> }

pub data ChangedInput { mark: MarkId, by_ticks: Result, exactly: Result }
pub data ChangedOutput { row: Size, by_ticks: List<Text>, exactly: List<Text> }

pub data Warning { inputs: List<ChangedInput>, outputs: List<ChangedOutput> }

pub fn warning_for(bench: Bench) -> Warning? {
  // A warning is never empty, and a bench with no tick length has none.
  claim if result is some(found) {
    bench.tick_length is not none and found.inputs.size + found.outputs.size > 0
  }

  // It names just what differs between playing the rows as they are, and playing them in
  // milliseconds.
  claim if bench.tick_length is some(size) {
    any rounded: Answer, fine: Answer {
      rounded.rows == bench.rows
        and exact.are_in_millis(bench.rows, size, fine.rows)
        and names_inputs(bench, rounded, fine, result?.inputs else [])
        and names_outputs(bench, rounded, fine, result?.outputs else [])
    }
  }

  tick_length = try bench.tick_length
  (rounded, fine) = (Answer(bench.rows), Answer(exact.in_millis(bench, tick_length)))
  (inputs, outputs) = (changed_inputs(bench, rounded, fine), changed_outputs(bench, rounded, fine))
  if inputs.is_empty() and outputs.is_empty() { none } else { Warning { inputs, outputs } }
}

// All that comes of playing some rows. For each row, `reaching` has the events that are a part of
// what it sends, and `lost` has those that are a part of what it drops.
type Answer {
  rows: List<Row>,
  streams: List<Stream>,
  reaching: List<Set<EventId>>,
  lost: List<Set<EventId>>,
}
  claim @streams.size == @rows.size and playout.are_right(@streams, @rows)
  claim @reaching.size == @rows.size and @lost.size == @rows.size
  claim every row, stream in @streams {
    every id: EventId {
      @reaching[row].has(id) == reaches(@streams, id, stream)
        and @lost[row].has(id) == is_dropped_by(@streams, id, stream)
    }
  }

spec fn reaches(streams: [Stream], id: EventId, stream: Stream) -> Bool {
  is_part_of(streams.flat_map(it => it.events), id, stream.events.map(event => event.id))
}

spec fn is_dropped_by(streams: [Stream], id: EventId, stream: Stream) -> Bool {
  is_part_of(streams.flat_map(it => it.events), id, stream.drops.map(drop => drop.event))
}

fn Answer.new(rows: [Row]) -> Answer {
  claim result.rows == rows

  streams = playout.streams_of(rows)
  events = streams.flat_map(stream => stream.events)
  reaching = streams.map(stream => with_parts(events, stream.events.map(event => event.id)))
  lost = streams.map(stream => with_parts(events, stream.drops.map(drop => drop.event)))
  Answer { rows, streams, reaching, lost }
}

// An input has another EventId in each answer, since its tick is different.
fn Answer.id_of(self, mark: MarkId) -> EventId {
  :track(track) = @rows[mark.row].body else panic("that row is a step")
  marks.event_on(track, mark)
}

// Whether these are just the inputs that reach some output, or are dropped by some step, in only
// one of the two.
spec fn names_inputs(bench: Bench, one: Answer, other: Answer, inputs: [ChangedInput]) -> Bool {
  (every input in inputs { is_result(bench, other, input.mark, input.exactly) })
    and every mark: MarkId {
      inputs.any(input => input.mark == mark)
        == (marks.get(bench, mark) is not none and not fares_alike(bench, one, other, mark))
    }
}

spec fn fares_alike(bench: Bench, one: Answer, other: Answer, mark: MarkId) -> Bool {
  (id, twin) = (one.id_of(mark), other.id_of(mark))
  one.rows.size == other.rows.size and every row, stream in one.streams {
    is_dropped_by(one.streams, id, stream) == is_dropped_by(other.streams, twin, other.streams[row])
      and if not is_read(bench, row) {
        reaches(one.streams, id, stream) == reaches(other.streams, twin, other.streams[row])
      }
  }
}

fn changed_inputs(bench: Bench, rounded: Answer, fine: Answer) -> List<ChangedInput> {
  proved require rounded.rows.size == bench.rows.size and fine.rows.size == bench.rows.size
  claim names_inputs(bench, rounded, fine, result)

  placed = marks.all(bench)
  var found = List<ChangedInput>()
  for at, mark in placed {
    invariant every input in found { is_result(bench, fine, input.mark, input.exactly) }
    invariant every id: MarkId {
      found.any(input => input.mark == id)
        == (placed[..at].has(id) and not fares_alike(bench, rounded, fine, id))
    }

    if changed_input(bench, rounded, fine, mark) is some(input) { found.push(input) }
  }

  found
}

fn changed_input(bench: Bench, rounded: Answer, fine: Answer, mark: MarkId) -> ChangedInput? {
  proved require rounded.rows.size == bench.rows.size and fine.rows.size == bench.rows.size
  claim (result is none) == fares_alike(bench, rounded, fine, mark)
  claim if result is some(input) {
    input.mark == mark and is_result(bench, fine, mark, input.exactly)
  }

  (by_ticks, exactly) = (rounded.result(bench, mark), fine.result(bench, mark))
  spec (id, twin) = (rounded.id_of(mark), fine.id_of(mark))
  prove if fares_alike(bench, rounded, fine, mark) { by_ticks == exactly } by {
    if fares_alike(bench, rounded, fine, mark) {
      filter_same(
        bench.outputs(),
        row => rounded.reaching[row].has(id),
        row => fine.reaching[row].has(twin),
      )
      filter_same(
        bench.row_numbers(),
        row => rounded.lost[row].has(id),
        row => fine.lost[row].has(twin),
      )
    }
  }

  if by_ticks == exactly { none } else { ChangedInput { mark, by_ticks, exactly } }
}

spec fn is_result(bench: Bench, answer: Answer, mark: MarkId, result: Result) -> Bool {
  id = answer.id_of(mark)
  every row, stream in answer.streams {
    result.reaches.has(row) == (not is_read(bench, row) and reaches(answer.streams, id, stream))
      and result.dropped_by.has(row) == is_dropped_by(answer.streams, id, stream)
  }
}

fn Answer.result(self, bench: Bench, mark: MarkId) -> Result {
  proved require @rows.size == bench.rows.size
  claim is_result(bench, self, mark, result)

  id = @id_of(mark)
  Result {
    reaches: bench.outputs().filter(row => @reaching[row].has(id)),
    dropped_by: bench.row_numbers().filter(row => @lost[row].has(id)),
  }
}

// Whether these are just the outputs whose values, or their order, differ between the two.
spec fn names_outputs(bench: Bench, one: Answer, other: Answer, outputs: [ChangedOutput]) -> Bool {
  one.rows.size == other.rows.size
    and (every output in outputs {
      other.streams.get(output.row)?.events.map(event => event.value) == output.exactly
    })
    and every row, stream in one.streams {
      outputs.any(output => output.row == row)
        == (not is_read(bench, row)
          and stream.events.map(event => event.value)
            != other.streams[row].events.map(event => event.value))
    }
}

fn changed_outputs(bench: Bench, rounded: Answer, fine: Answer) -> List<ChangedOutput> {
  proved require rounded.rows.size == bench.rows.size and fine.rows.size == bench.rows.size
  claim names_outputs(bench, rounded, fine, result)

  bench.outputs()
    .map(row => ChangedOutput { row, by_ticks: rounded.values(row), exactly: fine.values(row) })
    .filter(output => output.by_ticks != output.exactly)
}

fn Answer.values(self, row: Size) -> List<Text> { @streams[row].events.map(event => event.value) }
