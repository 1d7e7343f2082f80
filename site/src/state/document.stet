// The bench that's open, and all that follows from it.
import json { Json }
import storage
import extra/undo as history
import ../rules/bench { Bench }
import ../rules/examples
import ../rules/event { EventId }
import ../rules/layout { Marble }
import ../rules/recents { Deletion, Entry }
import ../rules/recipe
import ../rules/rounding
import ../rules/run { Run }

data Saved { recipes: List<Text> = [] }
Saved is Json

live saved = storage.slot("benches", Saved {})

pub var bench = @saved.value.recipes.filter_map(kept => recipe.try_read(kept)).first()
  else examples.all[0].bench()

pub live text = recipe.write(@bench)

// The person's other benches, with the latest first.
pub live others =
  recents.entries(recents.own(@saved.value.recipes)).filter(entry => entry.recipe != @text)

// The bench as it was before the edit that's going on, which becomes one step for Undo when it
// ends.
var before_step: Bench? = none
var steps = history.History<Bench>.new()

pub live can_undo = @steps.can_undo() or @is_mid_step
pub live can_redo = @steps.can_redo() and not @is_mid_step
live is_mid_step = @before_step is some(before) and before != @bench

pub live played = Run(@bench)
pub live rows = layout.lay_out(@played)
pub live warning = rounding.warning_for(@bench)

// A view may be drawn once more for a row or an event that an edit has just taken away.
pub fn name(row: Size) -> Text { @bench.rows.get(row)?.name else "" }

pub fn marble(id: EventId) -> Marble? {
  (try @rows.get(id.row)).marbles.first_where(marble => marble.event.id == id)
}

pub fn change(take changed: Bench) {
  if @before_step is none { @before_step = @bench }
  show(changed)
}

pub fn end_step() {
  if @before_step.take() is some(before) and before != @bench { @steps.record(before) }
}

pub fn abandon_step() {
  if @before_step.take() is some(before) { show(before) }
}

pub fn undo() {
  var earlier = @bench
  if @steps.undo(edit earlier) { show(earlier) }
}

pub fn redo() {
  var later = @bench
  if @steps.redo(edit later) { show(later) }
}

// The bench that was open stays among the saved ones, so Undo has no need to reach it.
pub fn open(take other: Bench) {
  (left, opened) = (recipe.write(@bench), recipe.write(other))
  (@bench, @before_step) = (other, none)
  @steps.clear()
  @saved.change(it => it.recipes = recents.opened(it.recipes, left, opened))
}

// Returns none if another tab has already edited or deleted that bench.
pub fn delete_other(entry: Entry) -> Deletion? {
  @saved.change(it => recents.delete(edit it.recipes, entry))
}

pub fn put_back(deletion: Deletion) {
  current = @text
  @saved.change(it => recents.put_back(edit it.recipes, deletion, current))
}

fn show(take changed: Bench) {
  if changed == @bench { return }
  (before, after) = (recipe.write(@bench), recipe.write(changed))
  @bench = changed
  @saved.change(it => it.recipes = recents.edited(it.recipes, before, after))
}
