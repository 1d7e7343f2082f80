// A plain model of every operation, which shares no code with them. It has no ticks to step
// through and no state to hold: it sees whole streams at once, and says what comes of them.
import ./beat { Ending, Held, Timer }
import ./bench { Row, Track }
import ./event { Event, EventId, Reason, Side }
import ./step { Step }

pub data Stream { events: List<Event> = [], end: Size? = none, lost: List<Loss> = [] }

pub data Sending { tick: Size, value: Text, causes: List<EventId>, silence: Size? = none }
pub data Loss { event: EventId, tick: Size, reason: Reason, culprit: EventId? = none }

// A timer is pending until it fires or is canceled.
pub data Countdown { timer: Timer, until: Size }

// All that a step would ever do, on a timeline with no end.
pub data Account {
  sent: List<Sending> = [],
  lost: List<Loss> = [],
  countdowns: List<Countdown> = [],
  ending: Ending? = none,
}

// This is later than a stack of queues can run to, even with ticks of 1 ms.
const never_tick = 99_999_999

// All that each row would ever send and drop, and when it would finish.
pub fn streams_of(rows: [Row]) -> List<Stream> {
  var streams = List<Stream>()
  for row in 0..rows.size {
    account = match rows[row].body {
      :track(track) => placed(track)
      :step(step) => account_of(
        step,
        row,
        streams[step.first],
        step.second.map(at => streams[at]) else Stream {},
      )
    }

    var events = List<Event>()
    for at, sending in account.sent {
      turn = account.sent[..at].count(earlier => earlier.tick == sending.tick)
      id = EventId { row, tick: sending.tick, turn }
      events.push(Event {
        id,
        value: sending.value,
        causes: sending.causes,
        silence: sending.silence,
      })
    }

    streams.push(Stream { events, end: account.ending?.tick, lost: account.lost })
  }

  streams
}

fn placed(track: Track) -> Account {
  sent = track.marks.map(mark => Sending { tick: mark.tick, value: mark.value, causes: [] })
  Account { sent: sent.sorted_by(sending => sending.tick), ending: ending_at(track.end) }
}

pub fn account_of(step: Step, row: Size, first: Stream, second: Stream) -> Account {
  var account = match step.operation {
    :debounce | :batch => after_quiet(step, first)
    :throttle | :throttle_last => throttled(step, first)
    :delay | :switch | :exhaust | :queue | :overlap => replies(step, first)
    :timeout => until_silence(row, first, step.amount)
    :distinct => without_repeats(first)
    :limit => limited(first, step.amount)
    :merge => merged(first, second)
    :combine => combined(first, second)
    :zip => zipped(first, second)
    :sample => sampled(first, second)
    :until => stopped(first, second)
  }

  account.sent.sort_by(sending => sending.tick)
  if step.operation.family is :timing | :requests and step.operation != :timeout {
    account.ending = ending_at(later(first.end, account.sent.last()?.tick else 0))
  }

  // Finishing cancels any timer that's left.
  for edit it in account.countdowns { it.until = min(it.until, account.ending?.tick else it.until) }
  account.lost =
    (account.lost + stranded(step, account, first, second)).sorted_by(loss => loss.tick)
  account
}

// The timers that are pending once a tick is over.
pub fn Account.timers_after(self, tick: Size) -> List<Timer> {
  @countdowns.filter(it => it.timer.start <= tick < it.until).map(it => it.timer)
}

// What a step has in hand once a tick is over. That's whatever has come and has no fate yet. Three
// operations also remember what they last sent.
pub fn Account.held_after(
  self,
  step: Step,
  first: Stream,
  second: Stream,
  tick: Size,
) -> List<Held> {
  if @is_finished_by(tick) { return [] }
  last = @sent.last_where(sending => sending.tick <= tick)
  remembers = step.operation is :distinct | :combine | :timeout
  arrivals(first, second).filter_map(((side, event)) => {
    is_used = remembers and last is some(sending) and sending.causes.has(event.id)
    is_waiting = event.id.tick <= tick and not @has_settled(event.id, tick)
    if is_used or is_waiting { Held { event, side, is_used } } else { none }
  })
}

pub fn Account.is_finished_by(self, tick: Size) -> Bool { (@ending?.tick else never_tick) <= tick }

fn Account.has_settled(self, id: EventId, tick: Size) -> Bool {
  @sent.any(sending => sending.tick <= tick and sending.causes.has(id))
    or @lost.any(loss => loss.tick <= tick and loss.event == id)
}

fn arrivals(first: Stream, second: Stream) -> List<(Side, Event)> {
  firsts = first.events.map(event => (Side.first, event))
  seconds = second.events.map(event => (Side.second, event))
  (firsts + seconds).sorted_by(((_, event)) => event.id.tick)
}

// The events that a step's finishing leaves with no other fate. A timeout keeps nothing waiting, so
// whatever it doesn't pass on came too late.
fn stranded(step: Step, account: Account, first: Stream, second: Stream) -> List<Loss> {
  ending = account.ending else return []
  ids = arrivals(first, second).map(((_, event)) => event.id)
  ids.filter(id => not account.has_settled(id, never_tick)).map(id => {
    if id.tick <= ending.tick and ending.cause is none and step.operation != :timeout {
      Loss { event: id, tick: ending.tick, reason: :left_over }
    } else {
      Loss { event: id, tick: id.tick, reason: :too_late, culprit: ending.cause }
    }
  })
}

fn passed(event: Event) -> Sending { sent_at(event, event.id.tick) }

fn sent_at(event: Event, tick: Size) -> Sending {
  Sending { tick, value: event.value, causes: [event.id] }
}

fn paired(first: Event, second: Event) -> Sending {
  tick = max(first.id.tick, second.id.tick)
  Sending { tick, value: "{first.value}+{second.value}", causes: [first.id, second.id] }
}

// An event that's lost to another goes when the later of the two arrives.
fn lost_to(event: Event, culprit: EventId, reason: Reason) -> Loss {
  Loss { event: event.id, tick: max(event.id.tick, culprit.tick), reason, culprit }
}

fn countdown(owner: Event, start: Size, due: Size, canceler: Event? = none) -> Countdown {
  until = min(due, canceler?.id.tick else never_tick)
  Countdown { timer: Timer { owner: owner.id, start, due }, until }
}

fn owner_of(timer: Timer) -> EventId { timer.owner else panic("that timer has no owner") }

fn ending_at(end: Size?) -> Ending? { Ending { tick: try end } }

fn later(one: Size?, other: Size?) -> Size? { max(try one, try other) }

fn after_quiet(step: Step, source: Stream) -> Account {
  var account = Account {}, burst_start = 0
  for at, event in source.events {
    (due, next) = (event.id.tick + step.amount, source.events.get(at + 1))
    account.countdowns.push(countdown(event, event.id.tick, due, canceler: next))
    if next is some(newer) and newer.id.tick < due {
      if step.operation == :debounce { account.lost.push(lost_to(event, newer.id, :superseded)) }
    } else if step.operation == :debounce {
      account.sent.push(sent_at(event, due))
    } else {
      burst = source.events[burst_start..at + 1]
      value = "[{burst.map(it => it.value).join(",")}]"
      account.sent.push(Sending { tick: due, value, causes: burst.map(it => it.id) })
      burst_start = at + 1
    }
  }

  account
}

fn throttled(step: Step, source: Stream) -> Account {
  var account = Account {}
  for at, event in source.events {
    var tick = event.id.tick
    if account.countdowns.last()?.timer is some(window) and tick < window.due {
      if step.operation == :throttle {
        account.lost.push(lost_to(event, owner_of(window), :throttled))
        continue
      }

      if source.events.get(at + 1) is some(newer) and newer.id.tick < window.due {
        account.lost.push(lost_to(event, newer.id, :superseded))
        continue
      }

      tick = window.due
    }

    account.sent.push(sent_at(event, tick))
    account.countdowns.push(countdown(event, tick, tick + step.amount))
  }

  account
}

// The first gap that's as long as the wait ends the stream, unless the source ends inside it. If
// nothing came before that gap, nothing is sent.
fn until_silence(row: Size, source: Stream, wait: Size) -> Account {
  var account = Account { ending: ending_at(source.end) }
  for count in 0..=source.events.size {
    (last, next) = (source.events[..count].last()?.id, source.events.get(count)?.id)
    start = last?.tick else 0
    timer = Timer { owner: last, start, due: start + wait }
    account.countdowns.push(Countdown { timer, until: min(timer.due, next?.tick else never_tick) })
    if (next?.tick else source.end else never_tick) >= timer.due {
      account.ending = Ending { tick: timer.due }
      cause = last else break
      account.sent.push(Sending {
        tick: timer.due,
        value: "timeout",
        causes: [cause],
        silence: wait,
      })

      account.ending = Ending { tick: timer.due, cause: EventId { row, tick: timer.due, turn: 0 } }
      break
    }

    if source.events.get(count) is some(event) { account.sent.push(passed(event)) }
  }

  account
}

// A delay is like requests that overlap, and all take the same time.
fn replies(step: Step, source: Stream) -> Account {
  other = if step.operation == :delay { step.amount } else { step.other_amount else step.amount }
  var account = Account {}
  for at, event in source.events {
    var start = event.id.tick
    if account.countdowns.last()?.timer is some(request) and start < request.due {
      if step.operation == :queue { start = request.due }
      if step.operation == :exhaust {
        account.lost.push(lost_to(event, owner_of(request), :busy))
        continue
      }
    }

    due = start + [step.amount, other][account.countdowns.size % 2]
    next = if step.operation == :switch { source.events.get(at + 1) } else { none }
    account.countdowns.push(countdown(event, start, due, canceler: next))
    if next is some(newer) and newer.id.tick < due {
      account.lost.push(lost_to(event, newer.id, :abandoned))
    } else {
      account.sent.push(sent_at(event, due))
    }
  }

  account
}

fn without_repeats(source: Stream) -> Account {
  var account = Account { ending: ending_at(source.end) }
  for event in source.events {
    if account.sent.last() is some(last) and last.value == event.value {
      account.lost.push(lost_to(event, last.causes[0], :repeated))
    } else {
      account.sent.push(passed(event))
    }
  }

  account
}

fn limited(source: Stream, count: Size) -> Account {
  last = source.events.get(count - 1)?.id
  Account {
    sent: source.events[..min(source.events.size, count)].map(passed),
    ending: if last is some(id) {
      Ending { tick: id.tick, cause: id }
    } else {
      ending_at(source.end)
    },
  }
}

fn merged(first: Stream, second: Stream) -> Account {
  sent = (first.events + second.events).map(passed)
  Account { sent, ending: ending_at(later(first.end, second.end)) }
}

fn combined(first: Stream, second: Stream) -> Account {
  by_first = first.events.filter_map(event => {
    second.events.last_where(it => it.id.tick < event.id.tick).map(other => paired(event, other))
  })

  by_second = second.events.filter_map(event => {
    first.events.last_where(it => it.id.tick <= event.id.tick).map(other => paired(other, event))
  })

  sent = by_first + by_second
  lost = replaced(first.events, sent) + replaced(second.events, sent)
  Account { sent, lost, ending: ending_at(later(first.end, second.end)) }
}

// Each of these events that's never sent is lost to the one after it.
fn replaced(events: [Event], sent: [Sending]) -> List<Loss> {
  var lost = List<Loss>()
  for at, event in events {
    if sent.any(sending => sending.causes.has(event.id)) { continue }
    if events.get(at + 1) is some(newer) { lost.push(lost_to(event, newer.id, :superseded)) }
  }

  lost
}

fn zipped(first: Stream, second: Stream) -> Account {
  count = min(first.events.size, second.events.size)
  sent = List.filled_by(count, at => paired(first.events[at], second.events[at]))
  spent = [first, second].filter(side => side.events.size == count).filter_map(side => side.end)
  Account { sent, ending: ending_at(later(spent.min(), sent.last()?.tick else 0)) }
}

fn sampled(first: Stream, second: Stream) -> Account {
  var sent = List<Sending>(), unpaired = List<Loss>(), since = -1
  for signal in second.events.map(event => event.id) {
    if signal.tick > (first.end else never_tick) { break }
    if first.events.last_where(event => since < event.id.tick <= signal.tick) is some(event) {
      sent.push(Sending { tick: signal.tick, value: event.value, causes: [signal, event.id] })
    } else {
      unpaired.push(Loss { event: signal, tick: signal.tick, reason: :unpaired })
    }

    since = signal.tick
  }

  Account { sent, lost: replaced(first.events, sent) + unpaired, ending: ending_at(first.end) }
}

fn stopped(first: Stream, second: Stream) -> Account {
  signal = second.events.first_where(event => event.id.tick <= (first.end else never_tick))?.id
    else return Account { sent: first.events.map(passed), ending: ending_at(first.end) }

  Account {
    sent: first.events.filter(event => event.id.tick <= signal.tick).map(passed),
    lost: [Loss { event: signal, tick: signal.tick, reason: :stop_signal }],
    ending: Ending { tick: signal.tick, cause: signal },
  }
}
