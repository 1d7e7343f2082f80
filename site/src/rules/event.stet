// The events that flow down the bench, and the reasons that one can be dropped.

// An event is named by where it's drawn. `turn` counts the events that its row sent earlier in the
// same tick.
pub data EventId { row: Size, tick: Size, turn: Size }

// `causes` are the events that this one was made from, and only an input has none. If a step sent
// it because nothing had come since its cause, `silence` is for how many ticks.
pub data Event { id: EventId, value: Text, causes: List<EventId> = [], silence: Size? = none }

// Whether it was placed on a track, and not made by a step.
pub fn Event.is_input(self) -> Bool { @causes.is_empty() }

// Whether it's the "timeout" that a step sent on giving up. One that's only passed on, or that
// someone has typed, is an ordinary value.
pub fn Event.is_own_timeout(self) -> Bool { @silence is not none }

// A step reads one or two rows, which are its first and second sources.
pub type Side = first | second

pub type Reason =
  | superseded   // A newer event took its place.
  | throttled    // It came while a throttle was shut.
  | abandoned    // Its request was given up for a newer one.
  | busy         // It came while a request was under way.
  | repeated     // It had the same value as the event before.
  | unpaired     // The other source had nothing to go with it.
  | stop_signal  // Its job was to finish the stream.
  | left_over    // It was still waiting when the stream finished.
  | too_late     // It came after the stream had finished.

// `row` is the step that dropped the event, and `culprit` is the event that's to blame, if any.
pub data Drop { event: EventId, row: Size, tick: Size, reason: Reason, culprit: EventId? }
