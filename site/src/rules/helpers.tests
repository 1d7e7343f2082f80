// Benches for tests, written by hand or generated.
import ./bench { Bench, Mark, Row, Track }
import ./recipe
import ./run { Run }
import ./step { Operation, Step }

pub fn bench_of(text: Str) -> Bench {
  recipe.read(text) catch mistake { panic("{mistake.message}") }
}

pub fn run_of(text: Str) -> Run { Run(bench_of(text)) }

// With so few ticks, values and amounts, ties and repeats are common.
pub type Tick = Int where 0 <= it <= 12
pub type Wait = Int where 1 <= it <= 5
pub type Letter = a | b | c

pub data TrackSketch { marks: List<(Tick, Letter)>, end: Tick? }
pub data StepSketch { operation: Operation, first: u8, second: u8, amounts: (Wait, Wait?) }
pub data Sketch { tracks: (TrackSketch, TrackSketch), steps: List<StepSketch> }

// Keeps each step of the sketch that the bench has room for.
pub fn Sketch.bench(self) -> Bench {
  tracks: List<Row> = [@tracks.0.row("one"), @tracks.1.row("two")]
  var bench = Bench("", "", 24, tracks) catch problem { panic("{problem.message}") }
  for sketch in @steps {
    rows = bench.rows + [sketch.row(bench.rows.size)]
    bench = Bench("", "", 24, rows) catch _ { continue }
  }

  bench
}

fn TrackSketch.row(self, name: Str) -> Row {
  var marks = @marks.map(((tick, letter)) => Mark { tick, value: letter.name })
  marks.truncate(min(marks.size, 8))
  end = @end.map(tick => Size(max(tick, marks.map(mark => mark.tick).max() else 0)))
  Row { name, body: :track(Track { marks, end }) }
}

fn StepSketch.row(self, index: Size) -> Row {
  first = index - 1 - Int(@first) % index
  second = (first + 1 + Int(@second) % (index - 1)) % index
  step = Step {
    operation: @operation,
    first,
    second: if @operation.reads_two() { second } else { none },
    amount: @amounts.0,
    other_amount: @amounts.1,
  }

  Row { name: "step{index}", body: :step(step) }
}
