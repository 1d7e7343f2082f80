// Writes a run as a marble diagram in plain characters, for documentation.
//
// Each column is a tick. Whatever shares a tick is read downward, in the order that it happened.
import ./event { Drop }
import ./recipe
import ./rounding
import ./rounding_words
import ./run { Run }
import ./story
import ./trace

const symbols = "abcdefghijklmnopqrstuvwxyzABCDEFGHIJKLMNOPQRSTUVWXYZ0123456789"
const drop_label = "  dropped"

pub fn plain_text(run: Run) -> Text {
  paragraphs([run.bench.title, run.bench.note, scale(run), diagram(run), remarks(run)])
}

pub fn markdown(run: Run) -> Text {
  title = if run.bench.title.is_empty() { "" } else { "### {escaped(run.bench.title)}" }
  drawing = "```text\n{diagram(run)}\n```"
  paragraphs([title, escaped(run.bench.note), scale(run), drawing, escaped(remarks(run))])
}

// What goes under the diagram.
fn remarks(run: Run) -> Text {
  reasons = bulleted(sentences(run))
  found = rounding.warning_for(run.bench) else return reasons
  changes = bulleted(rounding_words.sentences(run.bench, found))
  paragraphs([reasons, rounding_words.headline, changes])
}

fn bulleted(lines: [Text]) -> Text { lines.map(line => "- {line}").join("\n") }

fn scale(run: Run) -> Text {
  if run.bench.tick_length is some(size) { "A tick is {size} ms." } else { "" }
}

fn paragraphs(parts: [Text]) -> Text { parts.filter(part => not part.is_empty()).join("\n\n") }

fn escaped(text: Str) -> Text {
  var safe = ""
  for char in text.chars {
    if char is '\\' | '`' | '*' | '_' | '[' | ']' | '<' | '>' | '&' | '#' | '~' { safe.push('\\') }
    safe.push_char(char)
  }

  safe
}

// One for each event that a step got and didn't send on.
fn sentences(run: Run) -> List<Text> {
  var found = trace.drops(run).map(drop => drop_sentence(run, drop))
  for row in run.bench.row_numbers() {
    for id in run.still_waiting(row) {
      found.push("{run.bench.name(row)} {story.still_holding(run, row, id)}")
    }
  }

  found
}

fn drop_sentence(run: Run, drop: Drop) -> Text {
  dropped = story.quote(run, drop.event)
  "At tick {drop.tick}, {run.bench.name(drop.row)} dropped {dropped}: {story.why(run, drop)}."
}

// A line of the diagram, before its labels are lined up.
data Line { label: Text, cells: Text, remark: Text = "" }

fn diagram(run: Run) -> Text {
  legend = choose_symbols(run)
  var lines: List<Line> = [Line { label: "tick", cells: ruler(run.bench.length) }]
  for row in run.bench.row_numbers() { lines.extend(row_lines(run, row, legend)) }

  width = (lines.map(line => line.label.size).max() else 0) + 2
  drawing = lines.map(line => {
    padded = line.label.pad_end(width) + line.cells.pad_end(run.bench.length + 4) + line.remark
    "{padded.trim_end()}"
  })

  stars = run.bench.row_numbers().flat_map(row => star_lines(run, row, legend))
  paragraphs([drawing.join("\n"), legend_text(legend), stars.join("\n")])
}

fn ruler(length: Size) -> Text {
  List.filled_by(length / 5 + 1, at => "{at * 5}".pad_end(5)).join("").trim_end()
}

fn row_lines(run: Run, row: Size, legend: Map<Text, Text>) -> List<Line> {
  sent = run.lanes[row].map(beat => {
    var column = beat.sent.map(event => legend[event.value])
    if beat.ending?.tick == beat.tick { column.push("|") }
    if column.is_empty() and not beat.is_finished() { column.push("-") }
    column
  })

  dropped = run.lanes[row].map(beat => {
    beat.dropped.filter_map(drop => run.event(drop.event)).map(event => legend[event.value])
  })

  var lines = stacked(run.bench.name(row), sent)
  if run.bench.step(row) is some(step) { lines[0].remark = recipe.formula(run.bench, step) }
  lines + stacked(drop_label, dropped)
}

// Makes as many lines as the tallest column needs. Only the first has the label.
fn stacked(label: Str, columns: [List<Text>]) -> List<Line> {
  height = columns.map(column => column.size).max() else 0
  List.filled_by(height, level => Line {
    label: if level == 0 { label } else { "" },
    cells: columns.map(column => column.get(level) else " ").join(""),
  })
}

// A value that's one letter or digit stands for itself. Any other gets a letter of its own if one
// is free, and `*` once the symbols have run out.
fn choose_symbols(run: Run) -> Map<Text, Text> {
  values = run.all_events().map(event => event.value)
  var legend = Map<Text, Text>()
  for value in values {
    if value.size == 1 and symbols.contains(value) { legend[value] = value }
  }

  var free = symbols.bytes.filter(byte => not legend.has("{Char(byte)}"))
  for value in values {
    if legend.has(value) { continue }
    symbol = value.bytes.first_where(byte => free.has(byte)) else free.first() else '*'
    free.retain(byte => byte != symbol)
    legend[value] = "{Char(symbol)}"
  }

  legend
}

fn legend_text(legend: Map<Text, Text>) -> Text {
  var entries = List<Text>()
  for value, symbol in legend {
    if symbol != value and symbol != "*" { entries.push("{symbol} = {value}") }
  }

  if legend.any((_, symbol) => symbol == "*") { entries.push("* = any other") }
  entries.chunks(6).list().map(line => line.join("   ")).join("\n")
}

// Spells out a row's stars, as a recipe would.
fn star_lines(run: Run, row: Size, legend: Map<Text, Text>) -> List<Text> {
  starred = run.events(row).filter(event => legend[event.value] == "*")
  words = starred.map(event => "{event.value}@{event.id.tick}")
  words.chunks(6).list().map(line => "* in {run.bench.name(row)}: {line.join(" ")}")
}
