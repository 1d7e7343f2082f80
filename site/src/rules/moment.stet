// Describes the bench at one tick: what each row is holding, and what happened, in order.
import ./beat { Beat, Entry, Held, Timer }
import ./event { EventId }
import ./run { Run }
import ./step { Operation }
import ./story { quote }

// An event that a step holds, or whose timer is pending, once the tick is over. There's no `event`
// for a timer that has no owner.
pub data Holding { event: EventId?, text: Text, timer: Timer? = none }

// Those with timers come first, so that a long list doesn't hide them.
pub fn holdings(run: Run, row: Size, tick: Size) -> List<Holding> {
  operation = run.bench.step(row)?.operation else return []
  beat = run.lanes[row][tick]

  // A throttle doesn't hold the owner of its timer, and a timeout's first wait has none.
  alone = beat.timers
    .filter(timer => not beat.held.any(held => held.event.id == timer.owner))
    .map(timer => pending(operation, timer))
  all = alone + beat.held.map(held => holding_of(beat, operation, held))
  all.sorted_by(holding => holding.timer is none)
}

fn pending(operation: Operation, timer: Timer) -> Holding {
  words = match operation {
    :throttle | :throttle_last => "shut until"
    :timeout => "times out at"
    _ if operation.family == :requests => "reply at"
    else => "fires at"
  }

  Holding { event: timer.owner, text: "{words} {timer.due}", timer }
}

fn holding_of(beat: Beat, operation: Operation, held: Held) -> Holding {
  event = held.event.id
  if beat.timers.first_where(timer => timer.owner == event) is some(timer) {
    return pending(operation, timer)
  }

  text = match operation {
    _ if held.is_used => "remembered"
    :queue => "queued"
    :batch => "collected"
    :zip | :combine => "unpaired"
    else => "waiting"
  }

  Holding { event, text }
}

// What to say of a row that's holding nothing.
pub fn status(run: Run, row: Size, tick: Size) -> Text {
  beat = run.lanes[row][tick]
  if beat.ending is some(ending) { return "Finished at {ending.tick}" }
  if run.bench.track(row) is some(track) {
    return "{track.marks.count(mark => mark.tick <= tick)} of {track.marks.size} sent"
  }

  if run.bench.step(row) is some(step) and step.operation == :limit {
    return "{beat.sent_count} of {step.amount} taken"
  }

  "Idle"
}

// What one row did in a tick. `text` goes on from the row's name.
pub data Happening { row: Size, text: Text }

// These are in the order that they happened.
pub fn happenings(run: Run, tick: Size) -> List<Happening> {
  run.bench.row_numbers().filter_map(row => {
    phrases = entries(run, row, tick).map(entry => phrase_of(run, row, entry))
    if phrases.is_empty() { none } else { Happening { row, text: phrases.join(", then ") } }
  })
}

// The ticks in which anything happens.
pub fn busy_ticks(run: Run) -> List<Size> {
  List
    .filled_by(run.bench.length + 1, tick => Size(tick))
    .filter(tick => run.bench.row_numbers().any(row => not entries(run, row, tick).is_empty()))
}

// A track keeps no journal, since all that it does is send and finish.
fn entries(run: Run, row: Size, tick: Size) -> List<Entry> {
  beat = run.lanes[row][tick]
  if run.bench.step(row) is not none { return beat.journal }
  var found = beat.sent.map(event => Entry.sent(event.id))
  if beat.ending?.tick == tick { found.push(:finished) }
  found
}

fn phrase_of(run: Run, row: Size, entry: Entry) -> Text {
  operation = run.bench.step(row)?.operation
  match entry {
    :handled(:timer(_)) if operation is some(:throttle | :throttle_last) => "opens again"
    :handled(:timer(timer)) if operation == :timeout => {
      if timer.owner is none { "gives up, since nothing has come" } else { "times out" }
    }
    :handled(:timer(timer)) => {
      owner = quote(run, timer.owner else panic("only a timeout's timer has no owner"))
      if operation?.family == :requests {
        "gets the reply to {owner}"
      } else {
        "fires the timer for {owner}"
      }
    }
    :handled(:arrival(_, event)) => "gets {quote(run, event.id)}"
    :sent(id) => "sends {quote(run, id)}"
    :dropped(drop) => "drops {quote(run, drop.event)}"
    :finished => "finishes"
  }
}
