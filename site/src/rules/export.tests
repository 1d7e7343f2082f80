import ./helpers { Sketch, run_of }

const small = """
  # A *tie*
  length 12
  keys: a@1 go@3 b@3 |@5
  quiet = debounce(keys, 2)
  """

test "the diagram has a column for each tick, and says why each event was dropped" {
  expect plain_text(run_of(small)) == """
    A *tie*

    tick       0    5    10
    keys       -a-g-|
                  b
    quiet      ---a-b          debounce(keys, 2)
                    |
      dropped     g

    g = go

    - At tick 3, quiet dropped “go”: “b” arrived before its timer fired.
    """
}

test "Markdown fences the diagram, and escapes the rest" {
  run = run_of("{small}\nonce = limit(quiet, 1)".replace("go@", "<b>@"))
  expect markdown(run).starts_with("### A \\*tie\\*\n\n```text\ntick  ")
  expect markdown(run).contains("c = <b>\n```\n\n- At tick 3, quiet dropped “\\<b\\>”:")
}

test "an empty bench is just its line" {
  expect plain_text(run_of("length 10\na:")) == "tick  0    5    10\na     -----------"
}

test "two values never share a symbol, until there are none left" {
  marks = List.filled_by(70, at => "v{at}@{at}").join(" ")
  legend = choose_symbols(run_of("length 80\na: {marks} v@75"))
  expect legend["v"] == "v" and legend["v0"] == "0"
  expect Set.of(legend.values()).size == 63 and legend.values().count(it => it == "*") == 9
  expect legend_text(legend).ends_with("* = any other")
}

test "each row's lines can be read back as its events" (sketch: Sketch) {
  run = Run(sketch.bench())
  legend = choose_symbols(run)
  for row, lane in run.lanes {
    lines = row_lines(run, row, legend)
    sent = lines[..lines.find_where(line => line.label == drop_label) else lines.size]
    for tick, beat in lane {
      column = sent.map(line => line.cells[tick]).filter(byte => byte is not ' ' | '-' | '|')
      expect column == beat.sent.map(event => legend[event.value][0])
    }
  }
}
