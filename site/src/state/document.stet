// The bench that's open, and all that follows from it.
import extra/undo as history
import ../rules/bench { Bench }
import ../rules/examples
import ../rules/event { EventId }
import ../rules/layout { Marble }
import ../rules/run { Run }

pub var bench = examples.all[0].bench()

// The bench as it was before the edit that's going on, which becomes one step for Undo when it
// ends.
var before_step: Bench? = none
var steps = history.History<Bench>.new()

pub live can_undo = @steps.can_undo() or @is_mid_step
pub live can_redo = @steps.can_redo() and not @is_mid_step
live is_mid_step = @before_step is some(before) and before != @bench

pub live played = Run(@bench)
pub live rows = layout.lay_out(@played)

// A view may be drawn once more for a row or an event that an edit has just taken away.
pub fn name(row: Size) -> Text { @bench.rows.get(row)?.name else "" }

pub fn marble(id: EventId) -> Marble? {
  (try @rows.get(id.row)).marbles.first_where(marble => marble.event.id == id)
}

pub fn change(take changed: Bench) {
  if @before_step is none { @before_step = @bench }
  @bench = changed
}

pub fn end_step() {
  if @before_step.take() is some(before) and before != @bench { @steps.record(before) }
}

pub fn abandon_step() {
  if @before_step.take() is some(before) { @bench = before }
}

pub fn undo() { @steps.undo(edit @bench) }

pub fn redo() { @steps.redo(edit @bench) }
