// Says what a row does, and how much of it.
import ./bench { Bench }
import ./millis { TickLength, aside }
import ./run { Run }
import ./step { Step }

pub fn meaning(bench: Bench, step: Step) -> Text {
  (first, second) = (bench.name(step.first), bench.name(step.second else step.first))
  in_ms = aside(step.amount, bench.tick_length)
  ticks = step.amount.with_noun("tick", "ticks") + in_ms
  requests = if step.other_amount is some(other) {
    both = "{step.amount}{in_ms} and {other} ticks{aside(other, bench.tick_length)}"
    "Each event from {first} is a request. They take {both} by turns."
  } else {
    "Each event from {first} is a request that takes {ticks}."
  }

  match step.operation {
    :debounce =>
      "Holds the latest event from {first}, and sends it once {ticks} pass with no other."
    :throttle => "Lets an event from {first} through, and then drops the rest for {ticks}."
    :throttle_last => "Lets an event from {first} through, shuts for {ticks}, and then sends the last that came meanwhile."
    :delay => "Sends each event from {first} {ticks} later."
    :batch => "Collects events from {first}, and sends them as one once {ticks} pass with no other."
    :timeout => "Passes on each event from {first}. Once {ticks} pass with none, it sends “timeout” and finishes. If none has come at all, it only finishes."
    :switch => "{requests} A new one abandons the one that's under way."
    :exhaust => "{requests} One that comes while another is under way is dropped."
    :queue => "{requests} Each waits for the one before."
    :overlap => "{requests} They all start at once, so the replies can come out of order."
    :distinct => "Drops an event from {first} if it has the same value as the one before."
    :limit =>
      "Finishes once it has passed on {step.amount.with_noun("event", "events")} from {first}."
    :merge => "Passes on every event from {first} and from {second}."
    :combine => "Once {first} and {second} have both sent something, sends the latest of each whenever either sends."
    :zip => "Pairs the first event from {first} with the first from {second}, the second with the second, and so on."
    :sample =>
      "Whenever {second} sends, passes on the latest event from {first}, if there's a new one."
    :until => "Passes on events from {first} until {second} sends anything, and then finishes."
  }
}

// A step's setting, such as "3 ticks".
pub fn amounts(step: Step) -> Text {
  match step.operation.setting {
    :nothing => ""
    :count => step.amount.with_noun("event", "events")
    :latencies if step.other_amount is some(other) => "{step.amount}, {other} ticks"
    :ticks | :latencies => step.amount.with_noun("tick", "ticks")
  }
}

// The same as a time, such as "150 ms", if it is one.
pub fn waits(step: Step, tick_length: TickLength?) -> Text? {
  size = try tick_length
  match step.operation.setting {
    :nothing | :count => none
    :latencies if step.other_amount is some(other) => "{step.amount * size}, {other * size} ms"
    :ticks | :latencies => "{step.amount * size} ms"
  }
}

pub fn tally(run: Run, row: Size) -> Text {
  sent = run.events(row).size
  step = run.bench.step(row) else return "Sends {sent.with_noun("event", "events")}."
  received = step.sources().sum(source => run.events(source).size)
  dropped = run.lanes[row].sum(beat => beat.dropped.size)
  waiting = run.still_waiting(row).size
  rest = if waiting == 0 { "" } else { " At the end, {waiting} still waiting." }
  "Gets {received.with_noun("event", "events")}, sends {sent} and drops {dropped}.{rest}"
}
