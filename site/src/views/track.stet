// The parts of an input track that can be placed and moved.
import ../rules/bench { Track }
import ../rules/marks { MarkId }
import ../state/document
import ../state/editor { Handle }
import ../state/selection
import ./leeway { SlideBands }
import ./pieces { EventMarble, percent }

pub view TrackEvents(row: Size, track: Track, top: Int) {
  if selection.event_id?.row == row and selection.leeway is some(found) {
    <SlideBands found={found}/>
  }
  <Pad row={row}/>
  if track.end is some(tick) {
    <button
      class="plain finish"
      style.left="{percent(tick)}%"
      aria-label="End of {document.name(row)} at tick {tick}"
      on.pointerdown={editor.grab(:end(row), event)}
      on.pointermove={}
      on.keydown={nudge(:end(row), tick, event)}
    ></button>
  }

  // These stay in the order that they were placed, so that one keeps the focus as it passes
  // another.
  for index, mark in track.marks key index {
    id = MarkId { row, index }
    sent = marks.event_of(document.bench, id) else continue
    marble = document.marble(sent) else continue
    <EventMarble
      marble={marble}
      top={top}
      id="mark-{row}-{index}"
      class="movable"
      on.pointerdown={editor.grab(:mark(id), event)}
      on.pointermove={}
      on.keydown={nudge(:mark(id), mark.tick, event)}
    />
  }
}

fn nudge(handle: Handle, tick: Size, key: KeyEvent) {
  if key.alt or key.ctrl or key.meta { return }
  distance = if key.shift { 5 } else { 1 }
  match key.key {
    "ArrowLeft" => editor.place(handle, tick - distance)
    "ArrowRight" => editor.place(handle, tick + distance)
    else => return
  }

  key.prevent_default()
}

// The empty track, where a click adds an event. The row's panel has a button that does the same.
view Pad(row: Size) {
  var hovered: Size? = none

  <div
    class="pad"
    role="presentation"
    on.pointermove={if not event.touch { @hovered = editor.tick_at(event.x, event.width) }}
    on.pointerleave={@hovered = none}
    on.click={editor.add_mark(row, editor.tick_at(event.x, event.width))}
  ></div>
  if @hovered is some(tick) and tick <= marks.last_tick(document.bench, row) {
    <span class="hint" style.left="{percent(tick)}%" aria-hidden="true">"+"</span>
  }
}
