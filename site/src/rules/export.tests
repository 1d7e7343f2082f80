import ./bench { Bench }
import ./helpers { Sketch, bench_of, run_of }

const small = """
  # A *tie*
  length 12
  keys: a@1 go@3 b@3 |@5
  quiet = debounce(keys, 2)
  """

test "the diagram has a column for each tick, and says why each event was dropped" {
  expect plain_text(run_of(small)) == """
    A *tie*

    tick       0    5    10
    keys       -a-g-|
                  b
    quiet      ---a-b          debounce(keys, 2)
                    |
      dropped     g

    g = go

    - At tick 3, quiet dropped “go”: “b” arrived before its timer fired.
    """
}

const crowded = """
  length 10
  keys: a@1 b@1 c@1 d@2 e@2 f@7
  slow = throttle(keys, 5)
  once = limit(slow, 1)
  """

test "drops that share a tick are all drawn and all explained, in order" {
  drawing = """
    tick       0    5    10
    keys       -ad----f---
                be
                c
    slow       -a-----f---   throttle(keys, 5)
      dropped   bd
                ce
    once       -a            limit(slow, 1)
                |
      dropped         f
    """

  reasons = """
    - At tick 1, slow dropped “b”: the throttle was still shut, after letting “a” through at tick 1.
    - At tick 1, slow dropped “c”: the throttle was still shut, after letting “a” through at tick 1.
    - At tick 2, slow dropped “d”: the throttle was still shut, after letting “a” through at tick 1.
    - At tick 2, slow dropped “e”: the throttle was still shut, after letting “a” through at tick 1.
    - At tick 7, once dropped “f”: “a” had already finished the stream, at tick 1.
    """

  expect plain_text(run_of(crowded)) == "{drawing}\n\n{reasons}"
  expect markdown(run_of(crowded)) == "```text\n{drawing}\n```\n\n{reasons}"
}

test "Markdown fences the diagram, and escapes the rest" {
  run = run_of("{small}\nonce = limit(quiet, 1)".replace("go@", "<b>@"))
  expect markdown(run).starts_with("### A \\*tie\\*\n\n```text\ntick  ")
  expect markdown(run).contains("c = <b>\n```\n\n- At tick 3, quiet dropped “\\<b\\>”:")
}

test "a keystroke that's still waiting at the end doesn't just vanish" {
  expect plain_text(run_of("length 10\nkeys: a@9\nquiet = debounce(keys, 3)")).lines().last()
    == "- quiet is still holding “a” when the timeline ends. Its timer is due at tick 12."
}

test "a value that has no symbol left is still given" {
  marks = List.filled_by(64, at => "v{at}@{at}").join(" ")
  expect plain_text(run_of("length 80\na: {marks}")).lines().last() == "* in a: v62@62 v63@63"
}

test "an empty bench is just its line" {
  expect plain_text(run_of("length 10\na:")) == "tick  0    5    10\na     -----------"
}

test "two values never share a symbol, until there are none left" {
  marks = List.filled_by(70, at => "v{at}@{at}").join(" ")
  legend = choose_symbols(run_of("length 80\na: {marks} v@75"))
  expect legend["v"] == "v" and legend["v0"] == "0"
  expect Set.of(legend.values()).size == 63 and legend.values().count(it => it == "*") == 9
  expect legend_text(legend).ends_with("* = any other")
}

test "each row's lines can be read back as its events" (sketch: Sketch) {
  run = Run(sketch.bench())
  legend = choose_symbols(run)
  for row, lane in run.lanes {
    lines = row_lines(run, row, legend)
    sent = lines[..lines.find_where(line => line.label == drop_label) else lines.size]
    for tick, beat in lane {
      column = sent.map(line => line.cells[tick]).filter(byte => byte is not ' ' | '-' | '|')
      expect column == beat.sent.map(event => legend[event.value][0])
    }
  }
}

// A labeled line of a diagram and the unlabeled ones beneath it, read downward at each tick.
data Strip { label: Text, columns: List<List<Text>> }

// Reads a diagram as a person would, from just its text, and looks each symbol up in its legend.
fn read_back(text: Str, length: Size) -> List<Strip> {
  (drawing, rest) = text.cut_text("\n\n")
  legend = (rest else "").lines()
  entries = legend.filter(line => not line.starts_with("*")).join(" ").replace("* = any other", "")
  meanings = Map.of(entries.words().list().chunks(3).list(), entry => (entry[0], entry[2]))
  left = drawing.find('0') else panic("there's no ruler")
  var strips = List<Strip>()
  for line in drawing.lines()[1..] {
    label = line[..left].trim()
    if not label.is_empty() {
      strips.push(Strip { label, columns: List.filled(length + 1, []) })
    }

    for tick in 0..min(length + 1, line.size - left) {
      symbol = line[left + tick..left + tick + 1]
      if symbol is " " | "-" { continue }
      strips[strips.size - 1].columns[tick].push(meanings.get(symbol) else symbol)
    }
  }

  for edit strip in strips {
    lists = legend.filter_map(line => line.strip_prefix("* in {strip.label}:")).join(" ")
    for word in lists.words() { fill_in_star(edit strip, word) }
  }

  strips
}

// `word` is a value and its tick, as in "cat@5".
fn fill_in_star(edit strip: Strip, word: Str) {
  (value, tick) = word.cut('@')
  edit column = strip.columns[tick?.to_int() else panic("there's no tick")]
  column[column.find_where(it => it == "*") else panic("there's no star")] = value
}

// The sketch beneath another track, which leaves it only four symbols.
fn with_few_symbols(sketch: Sketch) -> Bench {
  marks = symbols[4..].bytes.map(byte => " {Char(byte)}@{byte % 24}").join("")
  bench_of("hog:{marks}\n{recipe.write(sketch.with_steps_up_to(9).bench())}")
}

test "the text alone gives every event, ending and drop" (sketch: Sketch) {
  run = Run(each(sketch.bench(), with_few_symbols(sketch)))

  // A star among the drops is named by its sentence, and not by the legend.
  unnamed = choose_symbols(run).filter((_, symbol) => symbol == "*")
  var strips = List<Strip>()
  for row, lane in run.lanes {
    var sent = lane.map(beat => beat.sent.map(event => event.value))
    if lane[run.bench.length].ending is some(ending) { sent[ending.tick].push("|") }
    strips.push(Strip { label: run.bench.name(row), columns: sent })
    if lane.all(beat => beat.dropped.is_empty()) { continue }
    dropped = lane.map(beat => beat.dropped.map(drop => {
      value = value_of(run, drop)
      if unnamed.has(value) { "*" } else { value }
    }))

    strips.push(Strip { label: "dropped", columns: dropped })
  }

  expect read_back(diagram(run), run.bench.length) == strips
}

fn value_of(run: Run, drop: Drop) -> Text {
  run.lanes[drop.event.row][drop.event.tick].sent[drop.event.turn].value
}

test "each event that a step gets and doesn't send on has one sentence, which names that step" (
  sketch: Sketch,
) {
  run = Run(sketch.bench())
  var drops = List<Text>(), waits = List<Text>()
  for row, lane in run.lanes {
    name = run.bench.name(row)
    for tick, beat in lane {
      for drop in beat.dropped {
        drops.push("- At tick {tick}, {name} dropped “{value_of(run, drop)}”")
      }
    }

    step = run.bench.step(row) else continue
    offered = [step.first, step.second].filter_map(it => it).flat_map(source => run.events(source))
    for event in offered.sorted_by(it => it.id.tick) {
      if lane.any(beat => beat.has_used(event.id) or beat.has_dropped(event.id)) { continue }
      waits.push("- {name} is still holding “{event.value}”")
    }
  }

  for text in [plain_text(run), markdown(run).replace("\\", "")] {
    sentences = text.lines().filter(line => line.starts_with("- "))
    expect sentences.map(sentence => "{sentence.cut_text("”").0}”") == drops + waits
  }
}

test "both exports give the tick length, and the settings in milliseconds" {
  run = run_of("tick 50ms\nlength 10\na: x@90ms\nb = delay(a, 2)")
  drawing = """
    tick  0    5    10
    a     --x--------
    b     ----x------   delay(a, 100ms)
    """

  expect plain_text(run) == "A tick is 50 ms.\n\n{drawing}"
  expect markdown(run) == "A tick is 50 ms.\n\n```text\n{drawing}\n```"
}

test "the warning comes last, and is escaped in Markdown" {
  run = run_of("tick 100ms\nlength 10\nclicks: a@740ms b@1030ms\ngestures = batch(clicks, 300ms)")
  last = """
    - gestures is still holding “b” when the timeline ends. Its timer is due at tick 13.

    Rounding to ticks changes the answer. At the exact times:

    - gestures sends “[a,b]”. By ticks, it sends “[a]” “[b]”.
    """

  expect plain_text(run).ends_with(last)
  expect markdown(run).ends_with(last.replace("[", "\\[").replace("]", "\\]"))
}
