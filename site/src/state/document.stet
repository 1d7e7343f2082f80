// The bench that's open, and all that follows from it.
import json { Json }
import storage
import uuid { Uuid }
import extra/undo as history
import ../rules/bench { Bench }
import ../rules/examples
import ../rules/event { EventId }
import ../rules/layout { Marble }
import ../rules/saved_list { Deletion, Entry }
import ../rules/recipe
import ../rules/rounding
import ../rules/run { Run }
import ./links

// The list says which links it has taken in, and when it took the last of them. So if another tab
// overwrites it with one that lacks them, they're taken in again.
data Saved { recipes: List<Text> = [], links_taken: List<Uuid> = [], last_taken: Moment? = none }
Saved is Json

// After this long, no tab can still be about to write a list from before the links were taken in.
const settling_time = 1m

live saved = storage.slot("benches", Saved {})
live kept = saved_list.with_links(@saved.value.recipes, links.all, @saved.value.links_taken)

pub var bench =
  @kept.filter_map(written => recipe.try_read(written)).first() else examples.all[0].bench()

pub live text = recipe.write(@bench)

// The person's other benches, with the latest first.
pub live others = saved_list.entries(saved_list.own(@kept)).filter(entry => entry.recipe != @text)

// The bench as it was before the edit that's going on, which becomes one step for Undo when it
// ends.
var before_step: Bench? = none
var steps = history.History<Bench>.new()

pub live can_undo = @steps.can_undo() or @is_mid_step
pub live can_redo = @steps.can_redo() and not @is_mid_step
live is_mid_step = @before_step is some(before) and before != @bench

pub live played = Run(@bench)
pub live rows = layout.lay_out(@played)
pub live warning = rounding.warning_for(@bench)

// A view may be drawn once more for a row or an event that an edit has just taken away.
pub fn name(row: Size) -> Text { @bench.rows.get(row)?.name else "" }

pub fn marble(id: EventId) -> Marble? {
  (try @rows.get(id.row)).marbles.first_where(marble => marble.event.id == id)
}

pub fn change(take changed: Bench) {
  if @before_step is none { @before_step = @bench }
  show(changed)
}

pub fn end_step() {
  if @before_step.take() is some(before) and before != @bench { @steps.record(before) }
}

pub fn abandon_step() {
  if @before_step.take() is some(before) { show(before) }
}

pub fn undo() {
  var earlier = @bench
  if @steps.undo(edit earlier) { show(earlier) }
}

pub fn redo() {
  var later = @bench
  if @steps.redo(edit later) { show(later) }
}

// The bench that was open stays among the saved ones, so Undo has no need to reach it.
pub fn open(take other: Bench) {
  (left, opened) = (recipe.write(@bench), recipe.write(other))
  (@bench, @before_step) = (other, none)
  @steps.clear()
  save((edit recipes) => recipes = saved_list.opened(recipes, left, opened))
}

// This is for when the page loads. It leaves the list alone if it can, since other tabs may be
// writing that. If the link can't be stored, saving the list either keeps it or says why not.
pub fn open_link(take linked: Bench) {
  opened = recipe.write(linked)
  @bench = linked
  if not links.add(opened) {
    save((edit recipes) => recipes = saved_list.with_on_top(recipes, opened))
  }
}

// Returns none if another tab has already edited or deleted that bench. Taking in the links would
// need room, so this leaves that to the next save, and works even when the storage is full.
pub fn delete_other(entry: Entry) -> Deletion? {
  links.read_again()
  @saved.read_again()
  deletion = try saved_list.deletion_of(@kept, entry)
  links.remove(links.all.filter(link => link.recipe == entry.recipe))
  _ = @saved.change(it => saved_list.delete(edit it.recipes, entry))
  deletion
}

pub fn put_back(deletion: Deletion) {
  current = @text
  save((edit recipes) => saved_list.put_back(edit recipes, deletion, current))
}

fn show(take changed: Bench) {
  if changed == @bench { return }
  (before, after) = (recipe.write(@bench), recipe.write(changed))
  @bench = changed
  save((edit recipes) => recipes = saved_list.edited(recipes, before, after))
}

// Changes the list, once it has taken in the links.
fn save(change_list: pure fn(edit List<Text>)) {
  links.read_again()
  (opened, now) = (links.all, Clock.now())
  @saved.change(it => {
    if opened.any(link => not it.links_taken.has(link.id)) { it.last_taken = now }
    it.recipes = saved_list.with_links(it.recipes, opened, it.links_taken)
    it.links_taken = opened.map(link => link.id)
    change_list(edit it.recipes)
  })

  is_settled = @saved.value.last_taken is some(taken) and now - taken > settling_time
  if is_settled and not @saved.has_failed { links.remove(opened) }
}
