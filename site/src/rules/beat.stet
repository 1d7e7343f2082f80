// A Beat is one row during one tick: what it did, and what it was left holding.
//
// Operations can change a Beat only through the methods here. So the rules below hold for every
// operation, including any that's added later.
import ./event { Drop, Event, EventId, Reason, Side }

// An event that a step has in hand. One that `is_used` has been sent, and is only remembered.
pub data Held { event: Event, side: Side, is_used: Bool = false }

// A timeout's first wait has no owner, since it starts before any event has come.
pub data Timer { owner: EventId?, start: Size, due: Size }

// Something that a step has to handle.
pub type Cue = timer(Timer) | arrival(Side, Event)

pub spec fn Cue.brings(self, id: EventId) -> Bool { self is :arrival(_, event) and event.id == id }

// A line in the record of a tick.
pub type Entry = handled(Cue) | sent(EventId) | dropped(Drop) | finished

// `cause` is the event that made the stream finish, if it didn't just run out.
pub data Ending { tick: Size, cause: EventId? = none }

pub type Beat {
  pub readonly row: Size,
  pub readonly tick: Size = 0,
  pub readonly sent: List<Event> = [],
  pub readonly dropped: List<Drop> = [],
  pub readonly journal: List<Entry> = [],
  pub readonly held: List<Held> = [],
  pub readonly timers: List<Timer> = [],
  pub readonly ending: Ending? = none,
  // These count from the first tick.
  pub readonly sent_count: Size = 0,
  pub readonly timer_count: Size = 0,
}
  // A finished stream holds nothing, and sends nothing in any later tick.
  claim if @ending is some(ending) {
    @held.is_empty() and ending.tick <= @tick and (ending.tick == @tick or @sent.is_empty())
  }
  // Every drop names this row, and every event is named after its place.
  claim every drop in @dropped { drop.row == @row and drop.tick == @tick }
  claim every turn, event in @sent { event.id == EventId { row: @row, tick: @tick, turn } }
  // The journal has every drop, and every event that a step sends, in order.
  claim @journal.filter_map(entry => if entry is :dropped(drop) { some(drop) } else { none })
    == @dropped
  claim @journal.filter_map(entry => if entry is :sent(id) { some(id) } else { none })
    == @sent.filter(event => not event.is_input()).map(event => event.id)
  // The timers are kept in the order that they were set.
  claim every later, timer in @timers {
    timer.start <= @tick and every earlier in 0..later { @timers[earlier].start <= timer.start }
  }
  claim every method { loses_nothing(old self, self) }
  claim every method except [begin, finish] { invents_nothing(old self, self) }
  claim every method except [begin] { duplicates_nothing(old self, self) }

pub fn Beat.is_finished(self) -> Bool { @ending is not none }

pub fn Beat.is_waiting(self, id: EventId) -> Bool {
  @held.any(held => held.event.id == id and not held.is_used)
}

pub fn Beat.has_used(self, id: EventId) -> Bool { @sent.any(event => event.causes.has(id)) }

pub fn Beat.has_dropped(self, id: EventId) -> Bool { @dropped.any(drop => drop.event == id) }

pub fn Beat.holds(self, id: EventId) -> Bool { @held.any(held => held.event.id == id) }

pub spec fn Beat.accounts_for(self, id: EventId) -> Bool {
  @is_waiting(id) or @has_used(id) or @has_dropped(id)
}

pub spec fn Beat.mentions(self, id: EventId) -> Bool {
  @holds(id) or @has_used(id) or @has_dropped(id)
}

pub spec fn Beat.times_waiting(self, id: EventId) -> Int {
  @held.count(held => held.event.id == id and not held.is_used)
}

pub spec fn Beat.times_dropped(self, id: EventId) -> Int {
  @dropped.count(drop => drop.event == id)
}

pub spec fn Beat.remembers(self, id: EventId) -> Bool {
  @held.any(held => held.event.id == id and held.is_used)
}

pub spec fn Beat.is_traceable(self) -> Bool {
  every event in @sent { not event.causes.is_empty() }
}

pub spec fn Beat.has_timed_out(self) -> Bool {
  any event in @sent { event.silence is not none }
}

// The cues that have been handled so far, in order.
pub spec fn Beat.cues(self) -> [Cue] {
  @journal.filter_map(entry => if entry is :handled(cue) { some(cue) } else { none })
}

pub spec fn Beat.times_finished(self) -> Int { @journal.count(entry => entry is :finished) }

// No event is lost track of or sent without its causes. An ending names the tick that it came in,
// and nothing follows it, even in that same tick.
pub spec fn loses_nothing(before: Beat, after: Beat) -> Bool {
  after.row == before.row
    and after.tick == before.tick
    and (before.ending is not none or (after.ending?.tick else after.tick) == after.tick)
    and (before.ending is none or (after.ending == before.ending and after.sent == before.sent))
    and (after.is_traceable() or not before.is_traceable())
    and every id: EventId {
      if before.accounts_for(id) { after.accounts_for(id) }
    }
}

// No event, cue or finish is made up.
pub spec fn invents_nothing(before: Beat, after: Beat) -> Bool {
  after.cues() == before.cues()
    and after.times_finished() == before.times_finished()
    and every id: EventId {
      if after.mentions(id) { before.mentions(id) }
    }
}

// An event can't gain more fates than the times that it has arrived. So only one that was waiting
// can be dropped, or used for the first time. Using it again isn't another fate.
pub spec fn gains_at_most(before: Beat, after: Beat, id: EventId, arrivals: Int) -> Bool {
  had = before.times_waiting(id) + before.times_dropped(id) + arrivals
  has = after.times_waiting(id) + after.times_dropped(id)
  was_used = before.has_used(id) or before.remembers(id)
  is_used = after.has_used(id) or after.remembers(id)
  if is_used and not was_used { has < had } else { has <= had }
}

pub spec fn duplicates_nothing(before: Beat, after: Beat) -> Bool {
  every id: EventId { gains_at_most(before, after, id, 0) }
}

// A step that has done nothing yet.
pub fn Beat.new(row: Size) -> Beat { Beat { row } }

// The same step as the next tick begins.
pub fn Beat.next(self) -> Beat { @skipped_to(@tick + 1) }

// The same step as a later tick begins, if it has had nothing to do in between.
pub fn Beat.skipped_to(take self, tick: Size) -> Beat {
  proved require tick > @tick

  Beat {
    row: @row,
    tick,
    held: @held,
    timers: @timers,
    ending: @ending,
    sent_count: @sent_count,
    timer_count: @timer_count,
  }
}

// One tick of an input track, which ends at the tick `end` if it has one.
pub fn Beat.of_track(row: Size, tick: Size, values: [Text], end: Size?) -> Beat {
  claim if tick <= (end else tick) { result.sent.map(event => event.value) == values }

  ending: Ending? = if end is some(last) and last <= tick { Ending { tick: last } } else { none }
  if end is some(last) and last < tick { return Beat { row, tick, ending } }

  sent = List.filled_by(values.size, turn => {
    Event { id: EventId { row, tick, turn }, value: values[turn] }
  })

  Beat { row, tick, sent, ending }
}

// Starts on a cue. An event that arrives is held until an operation sends it or drops it.
pub fn Beat.begin(edit self, cue: Cue) {
  claim @cues() == old @cues() + [cue] and @times_finished() == old @times_finished()
  claim if cue is :arrival(_, event) { @accounts_for(event.id) }
  claim if cue is :arrival(_, event) { @is_finished() or @is_waiting(event.id) }
  claim every id: EventId {
    if @mentions(id) { old @mentions(id) or cue.brings(id) }
  }

  claim every id: EventId { gains_at_most(old self, self, id, Int(cue.brings(id))) }

  @journal.push(:handled(cue))
  match cue {
    :timer(timer) => @timers.retain(other => other != timer)
    :arrival(side, event) => {
      if @ending is some(ending) {
        drop = Drop {
          event: event.id,
          row: @row,
          tick: @tick,
          reason: :too_late,
          culprit: ending.cause,
        }

        @dropped.push(drop)
        @journal.push(:dropped(drop))
      } else {
        @held.push(Held { event, side })
      }
    }
  }
}

// Sends an event that's made from some held ones, and goes on remembering those.
pub fn Beat.send(edit self, value: Str, causes: [EventId], silence: Size? = none) {
  proved require not causes.is_empty() and every cause in causes { @holds(cause) }

  id = EventId { row: @row, tick: @tick, turn: @sent.size }
  @sent.push(Event { id, value, causes, silence })
  @sent_count += 1
  @journal.push(:sent(id))
  @held = @held.map(held => Held { ..held, is_used: held.is_used or causes.has(held.event.id) })
}

pub fn Beat.forget_used(edit self) { @held.retain(held => not held.is_used) }

// Lets go of these events. Each one that was never sent is recorded as dropped.
pub fn Beat.drop(edit self, ids: [EventId], reason: Reason, culprit: EventId? = none) {
  drops = @held
    .filter(held => ids.has(held.event.id) and not held.is_used)
    .map(held => Drop { event: held.event.id, row: @row, tick: @tick, reason, culprit })

  @dropped.extend(drops)
  @journal.extend(drops.map(drop => Entry.dropped(drop)))
  @held.retain(held => not ids.has(held.event.id))
}

pub fn Beat.start_timer(edit self, owner: EventId?, ticks: Size) {
  @timers.push(Timer { owner, start: @tick, due: @tick + ticks })
  @timer_count += 1
}

pub fn Beat.cancel_timers(edit self) { @timers.clear() }

// Ends the stream, and drops whatever was still waiting. Anything else that arrives is too late,
// even in this same tick.
pub fn Beat.stop(edit self, cause: EventId? = none) {
  claim @is_finished()

  if @is_finished() { return }
  @drop(@held.map(held => held.event.id), :left_over, culprit: cause)
  @timers.clear()
  @ending = Ending { tick: @tick, cause }
}

// The last thing that a step does, once it has handled all of the tick's cues.
pub fn Beat.finish(edit self) {
  claim @is_finished() and @journal.last() is some(:finished)
  claim @cues() == old @cues() and @times_finished() == old @times_finished() + 1
  claim every id: EventId {
    if @mentions(id) { old @mentions(id) }
  }

  @stop()
  @journal.push(:finished)
}
