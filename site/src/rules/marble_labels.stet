// What a marble says, and how much room that takes. A label is measured by the columns that it
// would fill in a terminal, so the layout needs nothing from the browser.
import unicode { display_width }
import ./bench { Bench }
import ./operations { timeout_value }

// These are in characters. A label that's shortened keeps this many from the start of its value.
const longest_label = 14
const label_start = 6

// These are in pixels, and follow `.marble` in board.css. Its font takes about 7.3 for a column,
// and 15 for an emoji, which fills two.
const column_width = 8
const padding_and_border = 5 + 2
const least_marble_width = 26

// Even a timeline whose labels are all short has this many pixels at each end.
const least_margin = 30

// A long value loses its middle on the board, since those in one row often differ only at the end.
// The whole value is shown when its event is selected.
pub fn label_of(value: Str) -> Text {
  count = value.char_count()
  if count <= longest_label { return value }
  var label = "", at = 0
  for char in value.chars {
    if at < label_start or at > count - longest_label + label_start { label.push_char(char) }
    if at == label_start { label.add("…") }
    at += 1
  }

  label
}

// How far a marble reaches on each side of its tick.
pub fn half_width_of(label: Str) -> Int {
  max(least_marble_width / 2, column_width / 2 * display_width(label) + padding_and_border)
}

// The room at each end of the timeline, which fits the widest label that any row might send. It
// takes no account of timing, so that the timeline never shifts under a drag.
pub fn margin(bench: Bench) -> Int {
  operations = bench.steps().map(step => step.operation)
  var values = bench.placed_values()
  if operations.has(:timeout) { values.push(timeout_value) }

  var widths = values.map(value => half_width_of(value))
  if operations.any(operation => operation is :batch | :combine | :zip) {
    widths.push(half_width_of(widest_char(values).repeat(longest_label)))
  }

  max(least_margin, widths.max() else 0)
}

fn widest_char(values: [Text]) -> Text {
  var widest = "+"
  for char in values.join("").chars {
    if display_width("{char}") > display_width(widest) { widest = "{char}" }
  }

  widest
}
