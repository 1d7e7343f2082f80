// The edits that a person can make, and the dragging that makes some of them.
import widgets/toasts
import ../rules/bench { Bench, Mark, Problem }
import ../rules/marks { MarkId }
import ../rules/stack { Edited }
import ../rules/step { Step }
import ./document
import ./selection

// Something on a track that can be moved.
pub type Handle = mark(MarkId) | end(row: Size)

// `offset` is how many pixels right of its middle the handle was taken.
data Grip { handle: Handle, pointer: Int, offset: F64 }

var grip: Grip? = none

// The track that keystrokes are being recorded onto. Like a drag, that's ended by any other edit.
pub var recording: Size? = none

pub live is_dragging = @grip is not none

// Makes an edit as one step for Undo, or else says why it can't be made.
pub fn attempt(edited: fn(Bench) -> Bench fails Problem) -> ignorable Bool {
  settle()
  is_done = adjust(edited)
  document.end_step()
  is_done
}

// Makes a part of an edit that's still going on, such as one key in a take, or else says why it
// can't be made.
pub fn adjust(edited: fn(Bench) -> Bench fails Problem) -> ignorable Bool {
  bench = edited(document.bench) catch problem {
    toasts.show(problem.message, kind: :warning)
    return false
  }

  document.change(bench)
  true
}

// This is only for a field that shows its own rule while what's typed is refused.
pub fn adjust_quietly(edited: fn(Bench) -> Bench fails Problem) {
  document.change(edited(document.bench) catch Problem(_) { return })
}

// Ends whatever edit is going on, and keeps what it has done.
pub fn settle() {
  (@grip, @recording) = (none, none)
  document.end_step()
}

// A field can lose the focus to a press that has just begun a drag, whose step isn't over.
pub fn end_typing() {
  if not @is_dragging { document.end_step() }
}

pub fn begin_recording(row: Size) {
  settle()
  @recording = row
}

pub fn undo() { travel(() => document.undo()) }

pub fn redo() { travel(() => document.redo()) }

// If rows or events have come or gone, the selection might now mean some other one.
fn travel(step: fn()) {
  settle()
  before = shape(document.bench)
  step()
  if shape(document.bench) != before { selection.select(:nothing) }
}

fn shape(bench: Bench) -> List<Size?> {
  bench.row_numbers().map(row => bench.track(row)?.marks.size)
}

// Adds or changes a row, and selects it.
pub fn restack(edited: fn(Bench) -> Edited fails Problem) {
  var row: Size = 0
  is_done = attempt(bench => {
    changed = edited(bench)
    row = changed.row
    changed.bench
  })

  if is_done {
    selection.select(:row(row))
    Window.scroll_into_view("lane-{row}")
  }
}

pub fn remove_row(row: Size) {
  if attempt(bench => stack.without(bench, row)) { selection.select(:nothing) }
}

pub fn adjust_step(row: Size, step: Step) { adjust(bench => stack.with_step(bench, row, step)) }

pub fn add_mark(row: Size, tick: Size) {
  index = document.bench.track(row)?.marks.size else return
  if attempt(bench => marks.add(bench, row, Mark { tick, value: marks.fresh_value(bench) })) {
    selection.select(:mark(MarkId { row, index }))
    Window.focus("mark-{row}-{index}")
  }
}

pub fn remove_mark(mark: MarkId) {
  if attempt(bench => marks.without(bench, mark)) { selection.select(:nothing) }
}

// Moves a handle as near to a tick as it can go, as one step.
pub fn place(handle: Handle, tick: Int) { attempt(bench => placed(bench, handle, tick)) }

fn placed(bench: Bench, handle: Handle, tick: Int) -> Bench fails Problem {
  match handle {
    :mark(mark) => marks.moved(bench, mark, tick.clamp(0, marks.last_tick(bench, mark.row)))
    :end(row) =>
      marks.with_end(bench, row, Size(tick.clamp(marks.earliest_end(bench, row), bench.length)))
  }
}

// `event` is the press on the handle's own element.
pub fn grab(handle: Handle, event: PointerEvent) {
  // On a Mac, a press with Ctrl opens a menu, and no release follows.
  if event.button != 0 or event.ctrl or @is_dragging { return }
  settle()
  @grip = Grip { handle, pointer: event.id, offset: event.x - event.width / 2.0 }
  if handle is :mark(mark) { selection.select(:mark(mark)) }
}

// `event` is a move that has bubbled up to the timeline.
pub fn drag(event: PointerEvent) {
  held = @grip else return
  if held.pointer != event.id { return }
  adjust(bench => placed(bench, held.handle, tick_at(event.x - held.offset, event.width)))
}

pub fn let_go(event: PointerEvent) {
  if @grip?.pointer == event.id { settle() }
}

pub fn cancel_drag() {
  if @is_dragging { document.abandon_step() }
  @grip = none
}

// The tick that's nearest to a point on a timeline of this width.
pub fn tick_at(x: F64, width: F64) -> Size {
  length = document.bench.length
  (x / width * F64(length)).round().to_int_clamped(0, length)
}
