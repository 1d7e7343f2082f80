// Records real keystrokes onto a track while the playhead runs. A take is one step for Undo.
import ../rules/bench { Mark }
import ../rules/marks
import ./document
import ./editor
import ./playhead
import ./selection

pub fn start(row: Size) {
  editor.begin_recording(row)
  editor.adjust(bench => marks.cleared(bench, row))
  selection.select(:nothing)
  playhead.go_to(0)
  playhead.toggle_playing()
}

// Stopping the playhead is what ends a take.
pub fn stop() { playhead.go_to(playhead.tick) }

// Returns false if the key is none of the recorder's business.
pub fn hear(key: KeyEvent) -> Bool {
  row = editor.recording else return false
  if key.in_text_field or key.ctrl or key.meta { return false }
  if key.key == "Escape" {
    stop()
  } else if key.key.char_count() == 1 {
    mark = Mark { tick: playhead.tick, value: value_of(key.key) }
    editor.adjust(bench => marks.add(bench, row, mark))
  } else {
    return false
  }

  key.prevent_default()
  true
}

// A value can't be a space or a bar, so those keys get lookalikes.
table value_of(key: Str) -> Text {
  " "  => "␣"
  "|"  => "¦"
  else => key
}

// A take in which nothing was typed leaves the track as it was.
task end_take {
  run while editor.recording is not none and not playhead.is_playing

  if editor.recording is some(row) and document.bench.track(row)?.marks.size == 0 {
    document.abandon_step()
  }

  editor.settle()
}
