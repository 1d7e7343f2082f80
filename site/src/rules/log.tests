import ./examples
import ./helpers { Letter, Sketch, bench_of, on_one_line, typing, with_line_breaks }
import ./model

// The recipe on one line, after pasting the log.
fn after(recipe_text: Str, log: Str) -> Text {
  (bench, lines) = (bench_of(recipe_text), with_line_breaks(log))
  result = pasted(bench, lines, bench.tick_length else 100) catch it { panic("{it.message}") }
  on_one_line(result)
}

fn refusal(log: Str, recipe_text: Str = typing) -> (Size?, Text) {
  (bench, lines) = (bench_of(recipe_text), with_line_breaks(log))
  _ = pasted(bench, lines, 50) catch it { return (it.line, it.message) }
  (none, "")
}

test "a log replaces a track's events and its end, and the timeline grows until no timer is left" {
  log = "1736412345000 keys c / 1736412345420.9 keys cat / 1736412345130 keys ca / 1736412349450 keys Backspace"
  bench = pasted(examples.all[0].bench(), with_line_breaks(log), 100)
  expect bench.track(0)?.marks.map(mark => mark.tick) == [0, 1, 4, 45]
  expect recipe.write(bench).lines()[2..] == [
    "tick 100ms",
    "length 55",
    "keys: c@0ms ca@130ms cat@420ms Backspace@4450ms",
    "quiet = debounce(keys, 300ms)",
    "changed = distinct(quiet)",
    "results = switch(changed, 700ms)",
  ]
}

test "a new name adds a track, and the timeline stops at 120 ticks" {
  expect after(typing, "0 keys a / 6024 keys b / 40 close x")
    == "tick 50ms / length 120 / keys: a@0ms b@6024ms / close: x@40ms / quiet = debounce(keys, 300ms)"
}

test "the rows that a log doesn't name stay, and the timeline never shrinks" {
  expect after("a: x@1 / b: y@2 |@9 / c = merge(b, a)", "7 a |")
    == "tick 100ms / length 40 / a: |@0ms / b: y@2 |@9 / c = merge(b, a)"
}

test "fractions are dropped before the earliest time becomes 0, and ties go by line" {
  log = "\r\n 11.1\ta  z\r\n\r\n10.99999999999999999999 a y / 11 a | / 11.0 a x"
  expect after("a:", log) == "tick 100ms / length 40 / a: y@0ms z@1ms x@1ms |@1ms"
}

test "a timer that sends nothing is waited for, and one that's canceled isn't" {
  expect after("length 10 / a: / b = throttle(a, 30)", "0 a x / 900 a y").contains("length 30 /")
  expect after("length 10 / a: / b = switch(a, 30, 3)", "0 a x / 900 a y").contains("length 12 /")
}

test "the timeline grows until a timeout gives up, or its source finishes" {
  guarded = "length 10 / a: / b = timeout(a, 12)"
  expect after(guarded, "0 a x / 900 a y").contains("length 21 /")
  expect after(guarded, "0 a x / 900 a y / 1400 a |").contains("length 14 /")
}

test "a log is refused at the line that's at fault" {
  expect refusal("0 keys a / 6025 keys b").0 == 2
  expect refusal("6025 keys b / 0 keys a").1.starts_with("At 6025 ms, this is past tick 120,")
  expect refusal("0 keys a / 10 quiet b") == (2, "quiet is a step, and a log can only fill tracks.")
  expect refusal("0 keys | / 10 keys a")
    == (2, "keys finishes at 0 ms, and this comes later, at 10 ms.")
  expect refusal("10 keys a / 0 keys |").0 == 1
  expect refusal("0 keys | / 0 keys |") == (2, "A track can only finish once.")
  expect refusal("0 keys a /  / 1 my-keys b").0 == 3
  expect refusal("0 keys 1234567890123") == (1, bench.value_rule)
  expect refusal(each("", " \t\n\n")) == (none, "The log is empty.")
}

test "a line has three parts, and begins with a time" {
  expect refusal("0 keys a / {each("5 keys", "5 keys a b")}")
    == (2, `Write a time, a track and a value, as in "290 keys ca".`)
  expect refusal(
    "0 keys a / {each("soon", "-5", "1e3", "5ms", "1.2.3", ".5", "9".repeat(30))} keys b"
  ) == (2, "A time is a number of milliseconds, such as 290 or 420.9.")
}

fn many(count: Size, name: Str) -> Text { List.filled_by(count, at => "{at} {name} x").join("\n") }

test "a log that doesn't fit the limits is refused" {
  expect refusal(many(120, "keys")) == (none, "")
  expect refusal(many(121, "keys")) == (121, "A track has room for 120 events.")
  expect refusal(List.filled_by(11, at => "0 t{at} x").join("\n"))
    == (11, "A bench has room for 12 rows.")
  expect refusal(many(25, "a"), recipe_text: "a: / b = batch(a, 1) / c = batch(b, 2)")
    == (none, "That's more than c has room to show.")
}

test "one track's new events needn't fit beside another's old ones" {
  full = "a: / b: {"x@1 ".repeat(100)} / c = merge(a, b)"
  expect refusal("{many(100, "a")} / 0 b y", recipe_text: full) == (none, "")
}

test "any text is taken or refused" (text: Text) { _ = refusal("0 keys a\n{text}") }

type Name = one | two | fresh

test "any log puts each line at its time, and leaves just enough timeline" (
  sketch: Sketch,
  entries: List<(u8, Name, Letter)>,
) {
  before = sketch.with_steps_up_to(2).bench()
  log = entries[..min(entries.size, 8)]
  earliest = log.map(entry => entry.0).min() else return
  text =
    log.map(((time, name, value)) => "{5000 + Int(time)}.7 {name.name} {value.name}").join("\n")
  bench = pasted(before, text, 4)

  for row in bench.row_numbers() {
    own = log.filter(entry => entry.1.name == bench.name(row)).sorted_by(entry => entry.0)
    if own.is_empty() {
      expect before.rows.any(
        it => it.name == bench.name(row) and (it.body is :step(_) or it == bench.rows[row])
      )
    } else {
      marks = own.map(((time, _, value)) => {
        Mark {
          tick: (Int(time - earliest) + 2) / 4,
          value: value.name,
          exact: Size(time - earliest),
        }
      })

      expect bench.track(row) == Track { marks }
    }
  }

  streams = model.streams_of(bench.rows)
  var needed = max(24, log.map(entry => (Int(entry.0 - earliest) + 2) / 4).max() else 0)
  for row in bench.row_numbers() {
    step = bench.step(row) else continue
    second = step.second.map(at => streams[at]) else model.Stream {}
    for it in model.account_of(step, row, streams[step.first], second).countdowns {
      needed = max(needed, it.until)
    }
  }

  expect bench.length == min(needed, 120)
}
