// The bench that's open, and all that follows from it.
import ../rules/examples
import ../rules/event { EventId }
import ../rules/layout { Marble }
import ../rules/run { Run }

pub var bench = examples.all[0].bench()

pub live played = Run(@bench)
pub live rows = layout.lay_out(@played)

// A view may be drawn once more for a row or an event that an edit has just taken away.
pub fn name(row: Size) -> Text { @bench.rows.get(row)?.name else "" }

pub fn marble(id: EventId) -> Marble? {
  (try @rows.get(id.row)).marbles.first_where(marble => marble.event.id == id)
}
