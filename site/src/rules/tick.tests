// Each operation is tried on marble strings, which have a character for each tick. A letter is an
// event, `-` is a quiet tick, and `|` is the end.
import ./step { Amount, Operation }

fn feed(row: Size, marbles: Str, tick: Size) -> Feed {
  var events = List<Event>()
  if tick < marbles.size and marbles[tick] is 'a'..='z' {
    events.push(Event { id: EventId { row, tick, turn: 0 }, value: marbles[tick..tick + 1] })
  }

  Feed { events, is_finished: marbles.find('|') is some(end) and end <= tick }
}

// Lists what the step sends and drops, with the tick of each.
fn play(operation: Operation, amounts: (Amount, Amount), first: Str, second: Str = "") -> Text {
  step = Step { operation, first: 0, second: 1, amount: amounts.0, other_amount: amounts.1 }
  var start = operations.first_beat(step, 2), words = List<Text>()
  for tick in 0..30 {
    now = play_tick(step, start, feed(0, first, tick), feed(1, second, tick))
    for entry in now.journal {
      match entry {
        :handled(_) => continue
        :sent(id) => words.push("{now.sent[id.turn].value}@{tick}")
        :dropped(drop) => {
          marbles = if drop.event.row == 0 { first } else { second }
          words.push("{Char(marbles[drop.event.tick])}:{drop.reason.name}@{tick}")
        }
        :finished => words.push("|@{tick}")
      }
    }

    start = now.next()
  }

  words.join(" ")
}

expect play(:debounce, (3, 9), "ab---c|") == "a:superseded@1 b@4 c@8 |@8"
expect play(:throttle, (3, 9), "abcd-e|") == "a@0 b:throttled@1 c:throttled@2 d@3 e:throttled@5 |@6"
expect play(:throttle, (9, 9), "a|") == "a@0 |@1"
expect play(:throttle_last, (3, 9), "abc-d|") == "a@0 b:superseded@2 c@3 d@6 |@6"
expect play(:delay, (3, 9), "ab|") == "a@3 b@4 |@4"
expect play(:batch, (3, 9), "ab-c----d|") == "[a,b,c]@6 [d]@11 |@11"
expect play(:switch, (5, 2), "a-b---c") == "a:abandoned@2 b@4 c@11"
expect play(:exhaust, (5, 2), "a-b---c") == "b:busy@2 a@5 c@8"
expect play(:queue, (5, 2), "abc|") == "a@5 b@7 c@12 |@12"
expect play(:overlap, (5, 2), "ab|") == "b@3 a@5 |@5"
expect play(:distinct, (1, 1), "aaba|") == "a@0 a:repeated@1 b@2 a@3 |@4"
expect play(:limit, (2, 9), "abc") == "a@0 b@1 |@1 c:too_late@2"
expect play(:merge, (1, 1), "a|", "--b|") == "a@0 b@2 |@3"
expect play(:combine, (1, 1), "ab-c|", "--x--y|") == "a:superseded@1 b+x@2 c+x@3 c+y@5 |@6"
expect play(:zip, (1, 1), "abc", "---xy|") == "a+x@3 b+y@4 c:left_over@5 |@5"

expect play(:sample, (1, 1), "ab--c|", "--xy")
  == "a:superseded@1 b@2 y:unpaired@3 c:left_over@5 |@5"

expect play(:until, (1, 1), "a-b", "-x") == "a@0 x:stop_signal@1 |@1 b:too_late@2"

test "a timeout passes events on until a silence, and then is too late for any more" {
  expect play(:timeout, (6, 9), "--a--b--------c") == "a@2 b@5 timeout@11 |@11 c:too_late@14"
  expect play(:timeout, (6, 9), "--a--b-----c") == "a@2 b@5 timeout@11 c:too_late@11 |@11"
  expect play(:timeout, (6, 9), "--a--b----c") == "a@2 b@5 c@10 timeout@16 |@16"
}

test "a timeout finishes with its source, unless the wait runs out in that tick" {
  expect play(:timeout, (6, 9), "--a--b---|") == "a@2 b@5 |@9"
  expect play(:timeout, (6, 9), "--a--b-----|") == "a@2 b@5 timeout@11 |@11"
  expect play(:timeout, (1, 9), "|") == "|@0"
}

test "a timeout's wait starts at tick 0, and ends with nothing sent if nothing has come" {
  expect play(:timeout, (3, 9), "") == "|@3"
  expect play(:timeout, (3, 9), "---a") == "a:too_late@3 |@3"
  expect play(:timeout, (3, 9), "--a") == "a@2 timeout@5 |@5"
}

test "a timer fires before an event that arrives in the same tick" {
  expect play(:debounce, (3, 9), "a--b") == "a@3 b@6"
  expect play(:switch, (3, 3), "a--b") == "a@3 b@6"
  expect play(:exhaust, (3, 3), "a--b") == "a@3 b@6"
}

test "timers that are due together fire in the order that they were set" {
  expect play(:overlap, (3, 2), "ab") == "a@3 b@3"
}

test "the first source goes before the second in the same tick" {
  expect play(:merge, (1, 1), "a", "x") == "a@0 x@0"
  expect play(:sample, (1, 1), "a", "x") == "a@0"
  expect play(:until, (1, 1), "a", "x") == "a@0 x:stop_signal@0 |@0"
}
