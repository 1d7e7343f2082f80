// Records real keystrokes onto a track while the playhead runs. A take is one step for Undo.
import ../rules/bench { Mark }
import ../rules/marks
import ./editor
import ./playhead
import ./selection

// The first key replaces what's on the track, so a take with none has changed nothing, however it
// ends.
var is_first_key = true

pub fn start(row: Size) {
  editor.begin_recording(row)
  @is_first_key = true
  selection.select(:nothing)
  playhead.go_to(0)
  playhead.toggle_playing()

  // If the button kept the focus, a space typed just after the take would start another over it.
  Window.focus("playhead")
}

// Stopping the playhead is what ends a take.
pub fn stop() { playhead.go_to(playhead.tick) }

// Returns false if the key is none of the recorder's business.
pub fn hear(key: KeyEvent) -> Bool {
  row = editor.recording else return false
  if key.in_text_field or key.ctrl or key.meta { return false }
  if key.key == "Escape" {
    stop()
  } else if key.key.char_count() == 1 {
    take_down(row, Mark { tick: playhead.tick, value: value_of(key.key) })
  } else {
    return false
  }

  key.prevent_default()
  true
}

fn take_down(row: Size, mark: Mark) {
  if @is_first_key {
    @is_first_key = false
    selection.select(:nothing)
    editor.adjust(bench => marks.cleared(bench, row))
  }

  if not editor.adjust(bench => marks.add(bench, row, mark)) { stop() }
}

// A value can't be a space or a bar, so those keys get lookalikes.
table value_of(key: Str) -> Text {
  " "  => "␣"
  "|"  => "¦"
  else => key
}

task end_take {
  run while editor.recording is not none and not playhead.is_playing

  editor.settle()
}
