// Benches for tests, written by hand or generated.
import ./bench { Bench, Mark, Row, Track }
import ./event { EventId }
import ./millis { TickLength }
import ./recipe
import ./run { Run }
import ./step { Operation, Step }

// A test can write a recipe or a log on one line, with " / " for each line break.
pub fn with_line_breaks(text: Str) -> Text { text.replace(" / ", "\n") }

pub fn on_one_line(bench: Bench) -> Text { recipe.write(bench).replace("\n", " / ") }

pub fn bench_of(text: Str) -> Bench {
  recipe.read(with_line_breaks(text)) catch mistake { panic("{mistake.message}") }
}

pub fn run_of(text: Str) -> Run { Run(bench_of(text)) }

pub fn id_at(row: Size, tick: Size) -> EventId { EventId { row, tick, turn: 0 } }

// Here "a" is dropped, "b" and "c" each reach the output with "x", and "d" is left waiting.
pub const forked = """
  length 20
  keys: a@1 b@2 c@9 d@19
  mode: x@4
  quiet = debounce(keys, 3)
  both = combine(quiet, mode)
  """

// With so few ticks, values and amounts, ties and repeats are common.
pub type Tick = Int where 0 <= it <= 12
pub type Wait = Int where 1 <= it <= 5
pub type Letter = a | b | c

pub data TrackSketch { marks: List<(Tick, Letter)>, end: Tick? }
pub data StepSketch { operation: Operation, first: u8, second: u8, amounts: (Wait, Wait?) }
pub data Sketch { tracks: (TrackSketch, TrackSketch), steps: List<StepSketch> }

// The step reads the second track, and then the first if it reads two.
pub fn Sketch.of_one_step(
  tracks: (TrackSketch, TrackSketch),
  operation: Operation,
  amounts: (Wait, Wait?),
) -> Sketch {
  Sketch { tracks, steps: [StepSketch { operation, first: 0, second: 0, amounts }] }
}

pub fn Sketch.with_steps_up_to(self, most: Size) -> Sketch {
  Sketch { tracks: @tracks, steps: @steps[..min(@steps.size, most)] }
}

// Keeps each step of the sketch that the bench has room for.
pub fn Sketch.bench(self) -> Bench {
  tracks: List<Row> = [@tracks.0.row("one"), @tracks.1.row("two")]
  var bench = Bench("", "", 24, tracks) catch problem { panic("{problem.message}") }
  for sketch in @steps {
    rows = bench.rows + [sketch.row(bench.rows.size)]
    bench = Bench("", "", 24, rows) catch _ { continue }
  }

  bench
}

// Rounding lets "c" through here. "ca" comes 290 ms after it, which by ticks is the whole wait.
pub const typing = """
  tick 50ms
  length 20
  keys: c@0ms ca@290ms cat@700ms
  quiet = debounce(keys, 300ms)
  """

// A tick of a few milliseconds makes ties between exact times common.
pub table Grain | tick_length: TickLength {
  even          | 4
  odd           | 5
  usual         | 50
  coarsest      | 1000
  finest        | 1
}

// Where an exact time is among those that sit on its tick.
pub type Offset = latest | earliest | late | early | no_time

// The events and then the end of each track take the `offsets` in turn.
pub data TimedSketch { sketch: Sketch, grain: Grain, offsets: [Offset; 7] }

pub fn TimedSketch.bench(self) -> Bench {
  (plain, size) = (@sketch.bench(), @grain.tick_length)
  var rows = copy plain.rows, offsets = copy @offsets
  for edit row in rows {
    if edit row.body is :track(track) {
      for at, edit mark in track.marks { mark.exact = near(mark.tick, offsets[at % 7], size) }
      latest = track.marks.filter_map(mark => mark.exact).max() else 0
      if track.end is some(end) and near(end, offsets[track.marks.size % 7], size) is some(time) {
        track.exact_end = max(time, latest)
      }
    }

    offsets.reverse()
  }

  Bench("", "", plain.length, rows, tick_length: size) catch problem { panic("{problem.message}") }
}

fn near(tick: Size, offset: Offset, size: TickLength) -> Size? {
  shift = match offset {
    :earliest => -(size / 2)
    :early => -(size / 4)
    :late => size / 4
    :latest => (size - 1) / 2
    :no_time => return none
  }

  max(0, tick * size + shift)
}

fn TrackSketch.row(self, name: Str) -> Row {
  var marks = @marks.map(((tick, letter)) => Mark { tick, value: letter.name })
  marks.truncate(min(marks.size, 8))
  end = @end.map(tick => Size(max(tick, marks.map(mark => mark.tick).max() else 0)))
  Row { name, body: :track(Track { marks, end }) }
}

fn StepSketch.row(self, index: Size) -> Row {
  first = index - 1 - Int(@first) % index
  second = (first + 1 + Int(@second) % (index - 1)) % index
  step = Step {
    operation: @operation,
    first,
    second: if @operation.reads_two() { second } else { none },
    amount: @amounts.0,
    other_amount: @amounts.1,
  }

  Row { name: "step{index}", body: :step(step) }
}
