// Puts an event's fate into words.
import ./event { Drop, Event, EventId }
import ./lineage
import ./millis
import ./run { Run }
import ./trace { Leg }

pub type Tone = passed | dropped | waiting

// `text` goes on from the name of the step in `row`. `other` is an event that it mentions.
pub data Line { row: Size, tick: Size, tone: Tone, text: Text, other: EventId? = none }

// One of the ways that an event ended up. It can have several, if its row has several readers.
pub data Verdict { tone: Tone, text: Text }

pub data Story { verdicts: List<Verdict>, lines: List<Line> }

pub fn story_of(run: Run, id: EventId) -> Story {
  legs = trace.journey(run, id)
  lines = [giving_up(run, id)].filter_map(line => line) + legs.map(leg => line_of(run, leg))
  if legs.is_empty() {
    text = "An output of {run.bench.name(id.row)}."
    return Story { verdicts: [Verdict { tone: :passed, text }], lines }
  }

  outputs = run.bench.outputs()
  arrivals = lineage.with_wholes(run, id).map(event => event.id).filter(it => outputs.has(it.row))
  drops = legs.filter_map(leg => if leg.fate is :dropped(drop) { drop } else { none })
  stops = drops.filter(drop => drop.reason == :stop_signal)
  losses = drops.filter(drop => drop.reason != :stop_signal)
  waits = legs.filter(leg => leg.fate == :waiting)

  verdicts = [
    verdict(run, :passed, "Reaches", arrivals.map(arrival => (arrival.row, arrival.tick))),
    verdict(run, :passed, "Stops", stops.map(drop => (drop.row, drop.tick))),
    verdict(run, :dropped, "Dropped by", losses.map(drop => (drop.row, drop.tick))),
    verdict(run, :waiting, "Still waiting in", waits.map(leg => (leg.row, run.bench.length))),
  ].filter_map(found => found)

  Story { verdicts, lines }
}

// A sentence such as "Dropped by quiet at tick 3.", which names each row once.
fn verdict(run: Run, tone: Tone, verb: Str, places: [(Size, Size)]) -> Verdict? {
  firsts = run.bench.row_numbers().filter_map(row => places.first_where(place => place.0 == row))
  if firsts.is_empty() { return none }
  named = firsts.map(((row, tick)) => "{run.bench.name(row)} at tick {tick}")
  Verdict { tone, text: "{verb} {listed(named)}." }
}

// Why a step sent this event, if it did so because nothing had come.
fn giving_up(run: Run, id: EventId) -> Line? {
  event = try run.event(id)
  ticks = try event.silence
  last = event.causes[0]
  since = "{quote(run, last)} at tick {last.tick}"
  text = "gave up: nothing had come for {duration(run, ticks)}, since {since}."
  Line { row: id.row, tick: id.tick, tone: :passed, text, other: last }
}

// The silence that a step sent this event for, as one of the causes of something.
pub fn silence_of(run: Run, event: Event) -> Text {
  ticks = event.silence else panic("that event isn't a timeout")
  source = run.bench.step_at(event.id.row).first
  "after nothing from {run.bench.name(source)} for {duration(run, ticks)}"
}

fn duration(run: Run, ticks: Size) -> Text {
  ticks.with_noun("tick", "ticks") + millis.aside(ticks, run.bench.tick_length)
}

fn line_of(run: Run, leg: Leg) -> Line {
  row = leg.row
  match leg.fate {
    :used(effect) => Line { row, tick: effect.tick, tone: :passed, text: use_of(run, leg, effect) }
    :dropped(drop) => Line {
      row,
      tick: drop.tick,
      tone: if drop.reason == :stop_signal { :passed } else { :dropped },
      text: "dropped {quote(run, drop.event)}: {why(run, drop)}.",
      other: drop.culprit,
    }
    :waiting => {
      text = still_holding(run, row, leg.event.id)
      Line { row, tick: run.bench.length, tone: :waiting, text }
    }
  }
}

// This goes on from the name of the step in `row`.
pub fn still_holding(run: Run, row: Size, id: EventId) -> Text {
  timer = run.lanes[row][run.bench.length].timers.first_where(it => it.owner == id)
  due = if timer is some(set) { " Its timer is due at tick {set.due}." } else { "" }
  "is still holding {quote(run, id)} when the timeline ends.{due}"
}

fn use_of(run: Run, leg: Leg, effect: EventId) -> Text {
  (value, made) = (quote(run, leg.event.id), quote(run, effect))
  waited = (effect.tick - leg.event.id.tick).with_noun("tick", "ticks")
  step = run.bench.step_at(leg.row)
  match step.operation {
    :batch => "collected {value} into {made}."
    :zip => "paired {value} into {made}."
    :combine => {
      uses = run.events(leg.row).count(event => event.causes.has(leg.event.id))
      again = if uses > 1 { ", and into {uses - 1} more after that" } else { "" }
      "combined {value} into {made}{again}."
    }
    :sample if step.second == leg.event.id.row => "took {value} as the signal to send {made}."
    :sample => "sent {value} when the signal came."
    :debounce => "sent {value} after {waited} of quiet."
    :timeout if lineage.timeout_after(run, leg.event.id, leg.row) is some(last) => {
      "passed {value} straight on, and followed it with “{last.value}” at tick {last.id.tick}."
    }
    _ if step.operation.family == :requests => "got the reply to {value} after {waited}."
    _ if effect.tick == leg.event.id.tick => "passed {value} straight on."
    else => "held {value} for {waited}, and then sent it."
  }
}

// Why an event was dropped, as a clause.
pub fn why(run: Run, drop: Drop) -> Text {
  (other, at) = if drop.culprit is some(id) { (quote(run, id), id.tick) } else { ("", 0) }
  operation = run.bench.step_at(drop.row).operation
  match drop.reason {
    :superseded => match operation {
      :debounce => "{other} arrived before its timer fired"
      :throttle_last => "{other} took its place while the throttle was shut"
      :combine => "{other} took its place before the other row had sent anything"
      else => "{other} took its place before a signal came"
    }
    :throttled => "the throttle was still shut, after letting {other} through at tick {at}"
    :abandoned => "its request was abandoned when {other} arrived"
    :busy => "the request for {other}, from tick {at}, was still under way"
    :repeated => "it repeats the value that was sent at tick {at}"
    :unpaired => "there was nothing new to sample"
    :stop_signal => "it's the signal to finish, so it isn't passed on"
    :left_over => "it was still waiting when the stream finished"
    :too_late if operation == :timeout => timed_out(run, drop)
    :too_late if drop.culprit is none => "the stream had already finished"
    :too_late if at == drop.tick => "{other} had already stopped the stream, earlier in this tick"
    :too_late => "{other} had already finished the stream, at tick {at}"
  }
}

// A timeout that finishes with its source gets nothing more, so one that drops an event has given
// up.
fn timed_out(run: Run, drop: Drop) -> Text {
  at = run.lanes[drop.row][drop.tick].ending?.tick else panic("that step hadn't finished")
  just = if at == drop.tick { ", just before it arrived" } else { "" }
  "{run.bench.name(drop.row)} had timed out at tick {at}{just}"
}

pub fn quote(run: Run, id: EventId) -> Text {
  "“{run.event(id)?.value else panic("there's no such event")}”"
}

pub fn quoted(values: [Text]) -> Text { values.map(value => "“{value}”").join(" ") }

// Joins some words as "a, b and c".
pub fn listed(words: [Text]) -> Text {
  if words.size < 2 { return words.join("") }
  "{words[..words.size - 1].join(", ")} and {words[words.size - 1]}"
}
