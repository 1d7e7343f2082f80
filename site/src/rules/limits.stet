// Says what happens just past each end of an event's slide.
import ./bench { Bench }
import ./slide { Outcome, Output, Slide }
import ./story { listed }

// The nearest tick on one side at which the output's values are different.
pub data Limit { tick: Size, text: Text }

pub fn limits_of(bench: Bench, outcomes: [Outcome], found: Slide) -> List<Limit> {
  span = found.same_values
  [span.from - 1, span.to + 1].filter(tick => 0 <= tick < outcomes.size).map(tick => {
    Limit { tick, text: difference(bench, outcomes[span.from], outcomes[tick]) }
  })
}

fn difference(bench: Bench, now: Outcome, then: Outcome) -> Text {
  var changes = List<Text>()
  for at, output in then {
    if output.values != now[at].values { changes.push("{bench.name(output.row)} {sends(output)}") }
  }

  listed(changes)
}

fn sends(output: Output) -> Text {
  if output.values.is_empty() { return "sends nothing" }
  "sends {output.values.map(value => "“{value}”").join(" ")}"
}
