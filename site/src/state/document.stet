// The bench that's open, its Undo, and all that's worked out from it. Each change is passed on to
// saving.stet.
import extra/undo as history
import ../rules/bench { Bench }
import ../rules/examples
import ../rules/event { EventId }
import ../rules/layout { Marble }
import ../rules/recipe
import ../rules/rounding
import ../rules/run { Run }
import ./saving

pub var bench = saving.recipes.filter_map(written => recipe.try_read(written)).first()
  else examples.all[0].bench()

pub live text = recipe.write(@bench)

// The bench as it was before the edit that's going on, which becomes one step for Undo when it
// ends.
var before_step: Bench? = none
var steps = history.History<Bench>.new()

pub live can_undo = @steps.can_undo() or @is_mid_step
pub live can_redo = @steps.can_redo() and not @is_mid_step
live is_mid_step = @before_step is some(before) and before != @bench

pub live played = Run(@bench)
pub live rows = layout.lay_out(@played)
pub live warning = rounding.warning_for(@bench)

// A view may be drawn once more for a row or an event that an edit has just taken away.
pub fn name(row: Size) -> Text { @bench.rows.get(row)?.name else "" }

pub fn marble(id: EventId) -> Marble? {
  (try @rows.get(id.row)).marbles.first_where(marble => marble.event.id == id)
}

pub fn change(take changed: Bench) {
  if @before_step is none { @before_step = @bench }
  show(changed)
}

pub fn end_step() {
  if @before_step.take() is some(before) and before != @bench { @steps.record(before) }
}

pub fn abandon_step() {
  if @before_step.take() is some(before) { show(before) }
}

pub fn undo() {
  var earlier = @bench
  if @steps.undo(edit earlier) { show(earlier) }
}

pub fn redo() {
  var later = @bench
  if @steps.redo(edit later) { show(later) }
}

// The bench that was open stays among the saved ones, so Undo has no need to reach it.
pub fn open(take other: Bench) {
  (left, opened) = (recipe.write(@bench), recipe.write(other))
  (@bench, @before_step) = (other, none)
  @steps.clear()
  saving.record_opening(left, opened)
}

// This is for when the page loads, so there's no bench to leave and nothing to undo.
pub fn open_link(take linked: Bench) {
  @bench = linked
  saving.add_link(@text)
}

fn show(take changed: Bench) {
  if changed == @bench { return }
  (before, after) = (recipe.write(@bench), recipe.write(changed))
  @bench = changed
  saving.record_edit(before, after)
}
