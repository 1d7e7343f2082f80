// What's selected, and which events light up because of it.
import ../rules/event { EventId }
import ../rules/lineage
import ../rules/marks { MarkId }
import ../rules/bench { Bench, Problem }
import ../rules/slide { Outcome, Slide }
import ./document

// A placed event is selected as a mark, so that it stays selected as it moves.
pub type Selection = nothing | mark(MarkId) | event(EventId) | row(Size)

pub var current = Selection.nothing

pub live event_id: EventId? = match @current {
  :mark(id) => marks.event_of(document.bench, id)
  :event(id) => document.played.event(id)?.id
  else => none
}

// The selected event is in both of these.
pub live upstream = lineage.with_ancestors(document.played, [@event_id].filter_map(id => id))

pub live downstream = if @event_id is some(id) {
  Set.of(lineage.with_descendants(document.played, id).map(event => event.id))
} else {
  Set<EventId>()
}

live mark: MarkId? = if @current is :mark(id) and @event_id is not none { id } else { none }

// The outcomes don't depend on where the event is now. So they're worked out from the bench with
// the event at tick 0, which stays the same all through a drag.
live rewound: Bench? = @mark.map(id => marks.moved(document.bench, id, 0) catch Problem(_) {
  panic("tick 0 is on every track")
})

pub live outcomes: List<Outcome> = if @rewound is some(bench) and @mark is some(id) {
  slide.outcomes(bench, id) catch Problem(_) { panic("an event was slid off its track") }
} else {
  []
}

pub live leeway: Slide? = if @mark is not none and @event_id is some(id) {
  slide.slide_from(@outcomes, id.tick)
} else {
  none
}

// What belongs to no event is dimmed whenever one is selected.
pub fn is_dimmed(event: EventId?) -> Bool {
  @event_id is not none and not (event is some(id) and (@upstream.has(id) or @downstream.has(id)))
}

pub fn is_lit(cause: EventId, effect: EventId?) -> Bool {
  @downstream.has(cause) or (effect is some(id) and @upstream.has(id))
}

pub fn select(take selection: Selection) { @current = selection }

pub fn select_event(id: EventId) {
  @current = if marks.mark_of(document.bench, id) is some(found) {
    :mark(found)
  } else {
    :event(id)
  }
}
