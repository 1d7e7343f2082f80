// Says what happens just past each end of an event's slide.
import ./bench { Bench }
import ./slide { Outcome, Output, Slide }
import ./story { listed, quoted }

// The nearest tick on one side at which more than the output's timing is different.
pub data PastEnd { tick: Size, text: Text }

pub fn past_ends(bench: Bench, outcomes: [Outcome], found: Slide) -> List<PastEnd> {
  span = found.retimed
  [span.from - 1, span.to + 1].filter(tick => 0 <= tick < outcomes.size).map(tick => {
    PastEnd { tick, text: difference(bench, outcomes[span.from], outcomes[tick]) }
  })
}

fn difference(bench: Bench, now: Outcome, then: Outcome) -> Text {
  var changes = List<Text>()
  for at, output in then {
    name = bench.name(output.row)
    if output.values != now[at].values {
      changes.push("{name} {change_in(now[at].values, output.values)}")
    } else if (output.end is none) != (now[at].end is none) {
      changes.push("{name} {if output.end is none { "no longer finishes" } else { "finishes" }}")
    }
  }

  listed(changes)
}

// Leaves out the values that the two lists begin and end with in common.
fn change_in(now: [Text], then: [Text]) -> Text {
  if not now.is_empty() and not then.is_empty() {
    if now.first() == then.first() { return change_in(now[1..], then[1..]) }
    if now.last() == then.last() { return change_in(now[..now.size - 1], then[..then.size - 1]) }
    return "sends {quoted(then)} in place of {quoted(now)}"
  }

  if now.is_empty() { "also sends {quoted(then)}" } else { "loses {quoted(now)}" }
}

expect change_in(["a", "b"], ["a", "x", "b"]) == "also sends “x”"
expect change_in(["a", "a"], ["a"]) == "loses “a”"
expect change_in(["a", "b", "c", "d"], ["a", "c", "b", "d"]) == "sends “c” “b” in place of “b” “c”"
