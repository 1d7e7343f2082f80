import ./helpers { Sketch, bench_of }
import ./run { Run }

const whole = """
  # Mail: a = b
  > Odd values, and every shape of step.
  length 30
  keys: a@b@3 é:=@1 |@20
  idle:
  quiet = debounce(keys, 4)
  fresh = distinct(quiet)
  reply = switch(fresh, 8, 3)
  even = queue(fresh, 5)
  both = zip(reply, idle)
  """

fn mistake_in(text: Str) -> (Size?, Text) {
  _ = read(text) catch mistake { return (mistake.line, mistake.message) }
  (none, "")
}

test "a recipe is read, and written back as it was" {
  bench = bench_of(whole)
  expect bench.track(0)?.marks == [Mark { tick: 3, value: "a@b" }, Mark { tick: 1, value: "é:=" }]
  expect bench.step(4) == Step { operation: :switch, first: 3, amount: 8, other_amount: 3 }
  expect write(bench) == whole
}

test "spacing is free, and the length can be left out" {
  expect write(bench_of("\r\n  a :x@1\r\n\r\nb=delay ( a,2 ) "))
    == "length 40\na: x@1\nb = delay(a, 2)"
}

test "any bench plays the same after it's written and read" (sketch: Sketch) {
  bench = sketch.bench()
  expect Run(bench_of(write(bench))).lanes == Run(bench).lanes
}

// A saved bench that couldn't be read back would be lost.
test "whatever can be typed as a title, a note or a value is saved and read back" (
  title: Text,
  note: Text,
  chars: (Char, Char),
) {
  value = each("{chars.0}", "{chars.0}{chars.1}", "{chars.0}@1", "|{chars.1}")
  rows: List<Row> = [
    Row { name: "length", body: :track(Track { marks: [Mark { tick: 1, value }] }) },
  ]
  bench = Bench(title, note, 20, rows) catch Problem(_) { return }
  expect try_read(write(bench)) == bench
}

test "any text is read or refused" (text: Text, at: u8) {
  cut = whole.first_bytes(Int(at))
  _ = try_read(cut + text + whole[cut.size..])
}

test "a mistake is told with its line" {
  expect mistake_in("a: x@1\nb = delay(c, 2)") == (2, "No row above is called “c”.")
  expect mistake_in("a: x@1\nb = delay(a)") == (2, "Write that as delay(row, ticks).")
  expect mistake_in("a: x@1\nb = merge(a") == (2, "Write that as merge(row, row).")
  expect mistake_in("a:\nb = delay(a, 0)") == (2, "“0” should be a number from 1 to 30.")
  expect mistake_in("a: x@-1") == (1, `Write an event as its value and tick, as in "a@3".`)
  expect mistake_in("a: |@1 |@2") == (1, "A track can only finish once.")
  expect mistake_in("# Twins\n\na:\na:") == (4, "There's already a row called a.")
  expect mistake_in("a:\nb = wait(a)").1.starts_with("The operations are debounce, throttle,")
  expect mistake_in("hello").1.starts_with("Write a track as")
  expect mistake_in("") == (none, "A bench needs at least one track.")
}

test "a line that looks like a comment doesn't take the place of the title" {
  expect mistake_in("# Search\nkeys: a@1\n# try 5 here\nquiet = debounce(keys, 3)")
    == (3, `A bench has just one title. Begin a note with ">".`)
}

table SampleLine | text: Str               | gist: Str {
  title          | "# Search"              | "Search"
  comment        | "# Try five"            | "Try five"
  note           | "> Seven keys"          | "Seven keys"
  more_note      | "> Two results"         | "Two results"
  short          | "length 20"             | "length 20"
  long           | "length 60"             | "length 60"
  track          | "more: b@2"             | "more: b@2"
  step           | "late = delay(keys, 2)" | "late = delay(keys, 2)"
}

test "a recipe that's taken has kept every one of its lines" {
  lines = [each(SampleLine.all), each(SampleLine.all), each(SampleLine.all)]
  bench = try_read("keys: a@1\n{lines.map(line => line.text).join("\n")}") else return
  for line in lines { expect write(bench).contains(line.gist) }
}
