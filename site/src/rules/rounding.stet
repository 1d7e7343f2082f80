// Finds where rounding to ticks changes the answer. The bench is played by its ticks and again at
// its exact times, each until no timer is left, and the two are compared.
import ./bench { Bench, Row }
import ./event { Event, EventId }
import ./exact
import ./marks { MarkId }
import ./playout { Stream }
import ./trace { leads_to }

// The outputs that an input reaches and the steps that drop it, counting whatever is made from it.
pub data Result { reaches: List<Size>, dropped_by: List<Size> }

pub data ChangedInput { mark: MarkId, by_ticks: Result, exactly: Result }
pub data ChangedOutput { row: Size, by_ticks: List<Text>, exactly: List<Text> }

pub data Warning { inputs: List<ChangedInput>, outputs: List<ChangedOutput> }

pub fn warning_for(bench: Bench) -> Warning? {
  tick_length = try bench.tick_length
  (rounded, fine) = (bench.rows, exact.in_millis(bench, tick_length))
  outputs = bench.outputs()
  (by_ticks, exactly) = (Answer(rounded, outputs), Answer(fine, outputs))
  warning = Warning {
    inputs: marks.all(bench)
      .map(mark => ChangedInput {
        mark,
        by_ticks: by_ticks.result(mark),
        exactly: exactly.result(mark),
      })
      .filter(input => input.by_ticks != input.exactly),
    outputs: outputs
      .map(row => ChangedOutput {
        row,
        by_ticks: by_ticks.values(row),
        exactly: exactly.values(row),
      })
      .filter(output => output.by_ticks != output.exactly),
  }

  if warning.inputs.is_empty() and warning.outputs.is_empty() { none } else { warning }
}

// All that comes of playing some rows. For each row, `reaching` has the events that lead to what it
// sends, if it's an output, and `lost` has those that lead to what it drops.
type Answer {
  rows: List<Row>,
  streams: List<Stream>,
  reaching: List<Set<EventId>>,
  lost: List<Set<EventId>>,
}

fn Answer.new(rows: [Row], outputs: [Size]) -> Answer {
  streams = playout.streams_of(rows)
  events = streams.flat_map(stream => stream.events)
  reaching = List.filled_by(streams.size, row => {
    if outputs.has(row) {
      trace.leading_to(events, streams[row].events.map(event => event.id))
    } else {
      Set<EventId>()
    }
  })

  lost = streams.map(stream => trace.leading_to(events, stream.drops.map(drop => drop.event)))
  Answer { rows, streams, reaching, lost }
}

fn Answer.result(self, mark: MarkId) -> Result {
  :track(track) = @rows[mark.row].body else panic("that row is a step")
  id = marks.event_on(track, mark)
  rows = List.filled_by(@streams.size, row => Size(row))
  Result {
    reaches: rows.filter(row => @reaching[row].has(id)),
    dropped_by: rows.filter(row => @lost[row].has(id)),
  }
}

fn Answer.values(self, row: Size) -> List<Text> { @streams[row].events.map(event => event.value) }
