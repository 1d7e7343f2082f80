import ./helpers { Sketch, TimedSketch, bench_of, typing }
import ./run { Run }

const whole = """
  # Mail: a = b
  > Odd values, and every shape of step.
  length 30
  keys: a@b@3 é:=@1 |@20
  idle:
  quiet = debounce(keys, 4)
  fresh = distinct(quiet)
  reply = switch(fresh, 8, 3)
  even = queue(fresh, 5)
  both = zip(reply, idle)
  """

fn mistake_in(text: Str) -> (Size?, Text) {
  _ = read(text) catch mistake { return (mistake.line, mistake.message) }
  (none, "")
}

test "a recipe is read, and written back as it was" {
  bench = bench_of(whole)
  expect bench.track(0)?.marks == [Mark { tick: 3, value: "a@b" }, Mark { tick: 1, value: "é:=" }]
  expect bench.step(4) == Step { operation: :switch, first: 3, amount: 8, other_amount: 3 }
  expect write(bench) == whole
}

test "spacing is free, and the length can be left out" {
  expect write(bench_of("\r\n  a :x@1\r\n\r\nb=delay ( a,2 ) "))
    == "length 40\na: x@1\nb = delay(a, 2)"
}

test "any bench plays the same after it's written and read" (sketch: Sketch) {
  bench = sketch.bench()
  expect Run(bench_of(write(bench))).lanes == Run(bench).lanes
}

// A saved bench that couldn't be read back would be lost.
test "whatever can be typed as a title, a note or a value is saved and read back" (
  title: Text,
  note: Text,
  chars: (Char, Char),
) {
  value = each("{chars.0}", "{chars.0}{chars.1}", "{chars.0}@1", "|{chars.1}")
  rows: List<Row> = [
    Row { name: "length", body: :track(Track { marks: [Mark { tick: 1, value }] }) },
  ]
  bench = Bench(title, note, 20, rows) catch Problem(_) { return }
  expect try_read(write(bench)) == bench
}

test "any text is read or refused" (text: Text, at: u8) {
  cut = whole.first_bytes(Int(at))
  _ = try_read(cut + text + whole[cut.size..])
}

test "a mistake is told with its line" {
  expect mistake_in("a: x@1\nb = delay(c, 2)") == (2, "No row above is called “c”.")
  expect mistake_in("a: x@1\nb = delay(a)") == (2, "Write that as delay(row, ticks).")
  expect mistake_in("a: x@1\nb = merge(a") == (2, "Write that as merge(row, row).")
  expect mistake_in("a:\nb = delay(a, 0)") == (2, "“0” should be a number from 1 to 30.")
  expect mistake_in("a: x@-1") == (1, `Write an event as its value and tick, as in "a@3".`)
  expect mistake_in("a: |@1 |@2") == (1, "A track can only finish once.")
  expect mistake_in("# Twins\n\na:\na:") == (4, "There's already a row called a.")
  expect mistake_in("a:\nb = wait(a)").1.starts_with("The operations are debounce, throttle,")
  expect mistake_in("hello").1.starts_with("Write a track as")
  expect mistake_in("") == (none, "A bench needs at least one track.")
}

test "a timeout needs a setting from 1 to 30" {
  expect mistake_in("keys:\nguard = timeout(keys)") == (2, "Write that as timeout(row, ticks).")
  wait = each("0", "31")
  expect mistake_in("keys:\nguard = timeout(keys, {wait})")
    == (2, "“{wait}” should be a number from 1 to 30.")
}

test "a line that looks like a comment doesn't take the place of the title" {
  expect mistake_in("# Search\nkeys: a@1\n# try 5 here\nquiet = debounce(keys, 3)")
    == (3, `A bench has just one title. Begin a note with ">".`)
}

table SampleLine | text: Str               | gist: Str {
  title          | "# Search"              | "Search"
  comment        | "# Try five"            | "Try five"
  note           | "> Seven keys"          | "Seven keys"
  more_note      | "> Two results"         | "Two results"
  short          | "length 20"             | "length 20"
  long           | "length 60"             | "length 60"
  track          | "more: b@2"             | "more: b@2"
  step           | "late = delay(keys, 2)" | "late = delay(keys, 2)"
}

test "a recipe that's taken has kept every one of its lines" {
  lines = [each(SampleLine.all), each(SampleLine.all), each(SampleLine.all)]
  bench = try_read("keys: a@1\n{lines.map(line => line.text).join("\n")}") else return
  for line in lines { expect write(bench).contains(line.gist) }
}

test "an exact time sits on the nearest tick, and a setting can be in milliseconds" {
  bench = bench_of(typing)
  expect bench.track(0)?.marks.map(mark => (mark.tick, mark.exact else 1))
    == [(0, 0), (6, 290), (14, 700)]
  expect bench.step(1)?.amount == 6 and write(bench) == typing
  expect bench_of("tick 50ms\na: |@125ms").track(0) == Track { end: 3, exact_end: 125 }
}

test "the tick length can come anywhere, and a count isn't a time" {
  text = "tick : 5ms@3 b@40ms\nslow = queue(tick, 2, 60 ms)\nfew = limit(slow, 2)\ntick 20 ms"
  expect write(bench_of(text)).lines() == [
    "tick 20ms",
    "length 40",
    "tick: 5ms@3 b@40ms",
    "slow = queue(tick, 40ms, 60ms)",
    "few = limit(slow, 2)",
  ]
}

// Saving and links both go through a recipe.
test "every exact time is written and read back" (timed: TimedSketch) {
  bench = timed.bench()
  again = bench_of(write(bench))
  expect again.tick_length == bench.tick_length and again.rows[..2] == bench.rows[..2]
  expect Run(again).lanes == Run(bench).lanes
}

test "milliseconds are refused without a tick length" {
  needs = `Milliseconds need a tick length. Add a line such as "tick 50ms".`
  expect mistake_in("keys: a@90ms") == (1, needs)
  expect mistake_in("keys:\nquiet = debounce(keys, 300ms)") == (2, needs)
}

test "a setting in milliseconds is a whole number of ticks, from 1 to 30" {
  wait = each("320ms", "0ms", "1550ms", "-50ms", "50.0ms", "ms")
  expect mistake_in("tick 50ms\nkeys: a@1\nquiet = debounce(keys, {wait})")
    == (3, "“{wait}” should be a whole number of 50 ms ticks, from 1 to 30.")
  expect bench_of("tick 50ms\na:\nb = delay(a, 1500ms)").step(1)?.amount == 30
  expect mistake_in("tick 50ms\na:\nb = limit(a, 50ms)")
    == (3, "“50ms” should be a number from 1 to 30.")
}

test "a bench has one tick length, of 1 to 1,000 whole milliseconds" {
  expect mistake_in("a:\ntick {each("0ms", "1001ms", "2.5ms", "50")}")
    == (2, `Write the tick length as "tick 50ms". A tick is 1 to 1000 whole milliseconds.`)
  expect mistake_in("tick 1ms\na:\ntick 1000ms") == (3, "A bench has just one tick length.")
}

test "an exact time is whole, on the timeline, and no later than its track's exact end" {
  expect mistake_in("tick 50ms\na: x@{each("1.5", "-1", "", "9".repeat(30))}ms")
    == (2, `Write an exact time in whole milliseconds, as in "a@90ms".`)
  expect mistake_in("tick 50ms\na: x@2025ms")
    == (2, "a would run past the end of the timeline, at tick 40.")
  expect mistake_in("tick 100ms\na: x@161ms |@160ms")
    == (2, "a finishes at 160 ms, and a finished stream never emits again.")
}
