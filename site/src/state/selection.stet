// What's selected, and which events light up because of it.
import ../rules/event { EventId }
import ../rules/marks { MarkId }
import ../rules/trace
import ./document

// A placed event is selected as a mark, so that it stays selected as it moves.
pub type Selection = nothing | mark(MarkId) | event(EventId)

pub var current = Selection.nothing

pub live event_id: EventId? = match @current {
  :mark(mark) => marks.event_of(document.bench, mark)
  :event(id) => document.played.event(id)?.id
  else => none
}

// The selected event is in both of these.
pub live upstream = trace.with_ancestors(document.played, [@event_id].filter_map(id => id))

pub live downstream = if @event_id is some(id) {
  Set.of(trace.descendants(document.played, id).map(event => event.id))
} else {
  Set<EventId>()
}

pub fn is_dimmed(id: EventId) -> Bool {
  @event_id is not none and not @upstream.has(id) and not @downstream.has(id)
}

pub fn is_lit(cause: EventId, effect: EventId?) -> Bool {
  @downstream.has(cause) or (effect is some(id) and @upstream.has(id))
}

pub fn select(take selection: Selection) { @current = selection }

pub fn select_event(id: EventId) {
  @current = if marks.mark_of(document.bench, id) is some(mark) { :mark(mark) } else { :event(id) }
}
