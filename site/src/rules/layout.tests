import ./bench { Bench, Row }
import ./helpers { Letter, Sketch, Tick, TrackSketch, Wait, run_of }
import ./step { Operation }

test "a canceled timer stops short, at the cross of the event that it was for" {
  rows = lay_out(run_of("length 10\nkeys: a@1 b@3 c@9\nquiet = debounce(keys, 4)"))
  expect rows[1].bars.map(bar => (bar.from, bar.to, bar.due)) == [(1, 3, 5), (3, 7, 7), (9, 10, 13)]
  expect rows[1].crosses.map(cross => (cross.drop.tick, cross.y)) == [(3, rows[1].bars[0].y)]
  expect rows[1].wires.map(wire => wire.path) == ["M1 34V88H3", "M3 34V88H7V118", "M9 34V88H10"]
  expect rows[0].marbles.map(marble => marble.has_vanished) == [true, false, false]
  expect rows[1].marbles[0].color == rows[0].marbles[1].color
}

test "marbles that would touch are stacked, and those at one tick go down in order" {
  rows = lay_out(run_of("keys: longword@1 b@3 c@3 d@8"))
  expect rows[0].marbles.map(marble => (marble.y - rows[0].axis) / marble_pitch) == [0, 1, 2, 0]
}

test "eight tracks all start with different colors" {
  rows = lay_out(run_of(List.filled_by(8, row => "t{row}: a@1").join("\n")))
  expect Set.of(rows.map(row => row.marbles[0].color)).size == color_count
}

test "waits that overlap get a level each" {
  rows = lay_out(run_of("keys: a@1 b@2 c@5\nlate = delay(keys, 4)"))
  expect rows[1].bars.map(bar => (bar.y - rows[1].bars[0].y) / wait_pitch) == [0, 1, 0]
}

test "waits start again from the top after six levels, but crosses in one tick go on down" {
  keys = "keys: a@1 b@1 c@1 d@1 e@1 f@1 g@1 h@1"
  rows = lay_out(run_of("{keys}\nlate = delay(keys, 4)\nonce = limit(keys, 1)"))
  expect rows[1].bars.map(bar => (bar.y - rows[1].bars[0].y) / wait_pitch)
    == [0, 1, 2, 3, 4, 5, 0, 1]
  expect rows[2].crosses.map(cross => (cross.y - rows[2].crosses[0].y) / wait_pitch)
    == [0, 1, 2, 3, 4, 5, 6]
}

test "a timeout has a bar for each wait, from tick 0 on" {
  bars = lay_out(run_of("keys: a@2 b@5 c@14\nguard = timeout(keys, 6)"))[1].bars
  expect bars.map(bar => (bar.from, bar.to, bar.due)) == [(0, 2, 6), (2, 5, 8), (5, 11, 11)]
  expect bars.map(bar => bar.owner?.tick) == [none, 2, 5]
}

test "a first wait that runs out belongs to no event, and has a color that no input has" {
  guard = lay_out(run_of("keys: a@9\nguard = timeout(keys, 6)"))[1]
  expect guard.bars.map(bar => (bar.from, bar.to, bar.owner)) == [(0, 6, none)]
  expect guard.bars[0].color >= color_count and guard.marbles.is_empty()
}

test "every event, cause and drop is drawn, inside its own row" (sketch: Sketch) {
  run = Run(sketch.bench())
  rows = lay_out(run)
  expect rows.flat_map(row => row.crosses).size == trace.drops(run).size
  for index, row in rows {
    events = run.events(index)
    expect row.marbles.map(marble => marble.event) == events
    expect row.wires.count(wire => wire.effect is not none)
      == events.sum(event => event.causes.size)
    expect row.marbles.all(marble => row.axis <= marble.y < row.top + row.height)
    expect Set.of(row.crosses.map(cross => cross.drop))
      == Set.of(run.lanes[index].flat_map(beat => beat.dropped))
    expect row.crosses.all(cross => row.top < cross.y < row.axis)
    expect Set.of(row.bars.map(bar => (bar.from, bar.to, bar.due)))
      == Set.of(timers_in(run, index).map(it => (it.timer.start, it.until, it.timer.due)))
  }
}

// As board.css draws it on a timeline that's this wide, where a cross is 17 pixels each way.
fn middle_of(cross: Cross, length: Size, width: Int) -> (F64, F64) {
  (F64(cross.drop.tick * width) / F64(length) - F64(cross.nudge), F64(cross.y))
}

// Each is also nearer to its own tick than to any other.
fn expect_crosses_apart(rows: [Row], length: Size, more_width: Int) {
  for row in lay_out(Run(Bench("", "", length, rows))) {
    middles = row.crosses.map(cross => middle_of(cross, length, least_width(length) + more_width))
    expect row.crosses.all(cross => 2 * cross.nudge * length < least_width(length))
    for at, (x, y) in middles {
      expect middles[..at].all(other => (x - other.0).abs() >= 17.0 or (y - other.1).abs() >= 17.0)
    }
  }
}

type Length = Int where 24 <= it <= 120

test "no cross covers any part of another, however long or wide the timeline is" (
  sketch: Sketch,
  length: Length,
  more_width: u8,
) {
  expect_crosses_apart(sketch.bench().rows, length, more_width)
}

// Generated tracks are mostly sparse, so this crowds eight events into three ticks.
test "nor does it when any one operation drops a crowd" (
  ticks: [Tick; 8],
  wait: Wait,
  length: Length,
) {
  marks: List<(Tick, Letter)> = ticks.map(tick => (Tick(tick % 3), Letter.a))
  tracks = (TrackSketch { marks: [], end: 2 }, TrackSketch { marks, end: none })
  for operation in Operation.all {
    expect_crosses_apart(
      Sketch.of_one_step(tracks, operation, (wait, none)).bench().rows,
      length,
      0,
    )
  }
}

// How many pixels a character takes in a marble, as measured in Chromium and rounded up.
table Glyph | text: Str | width: F64 {
  plain     | "w"       | 7.3
  accented  | "é"       | 7.3
  emoji     | "😀"      | 15.0
}

type ValueSize = Int where 1 <= it <= 12

fn drawn_width(label: Str) -> F64 {
  var width = 14.0
  for char in label.chars {
    width += Glyph.all.first_where(glyph => glyph.text == "{char}")?.width else Glyph.plain.width
  }

  width
}

test "whatever a row sends has room at either end of the timeline, and beside its neighbors" (
  sketch: Sketch,
  values: [(Glyph, ValueSize); 3],
) {
  var rows = sketch.bench().rows
  for edit row in rows {
    if edit row.body is :track(track) {
      for at, edit mark in track.marks {
        mark.value = values[at % 3].0.text.repeat(values[at % 3].1)
      }
    }
  }

  bench = Bench("", "", 24, rows)
  for row in lay_out(Run(bench)) {
    for at, marble in row.marbles {
      expect drawn_width(marble.label) / 2.0 <= F64(marble_labels.margin(bench))
      for other in row.marbles[..at].filter(it => it.y == marble.y) {
        gap = F64((marble.event.id.tick - other.event.id.tick) * least_width(24)) / 24.0
        expect gap >= (drawn_width(marble.label) + drawn_width(other.label)) / 2.0
      }
    }
  }
}

test "a wire that crosses another row leaves that part to its bypass" {
  wire = lay_out(run_of("keys: a@1\nidle:\nlate = delay(keys, 4)"))[2].wires[0]
  expect wire.path == "M1 34V70M1 140V158H5V188" and wire.bypass == "M1 70V140"
}
