// Records real keystrokes onto a track while the playhead runs. A take is one step for Undo.
import ../rules/bench { Mark }
import ../rules/marks
import ./document
import ./editor
import ./playhead
import ./selection

// The first key replaces what's on the track, so a take with none has changed nothing, however it
// ends.
var is_first_key = true

// When Record was pressed. The browser stamps each key on that same clock as it's pressed, so a
// page that's busy drawing doesn't make one late.
var began = 0.0

pub fn start(row: Size, press: PointerEvent) {
  editor.begin_recording(row)
  (@is_first_key, @began) = (true, press.time_stamp)
  selection.select(:nothing)
  playhead.begin_take()

  // If the button kept the focus, a space typed just after the take would start another over it.
  Window.focus("playhead")
}

// Stopping the playhead is what ends a take.
pub fn stop() { playhead.go_to(playhead.tick) }

// Returns false if the key is none of the recorder's business.
pub fn hear(key: KeyEvent) -> Bool {
  row = editor.recording else return false
  if key.in_text_field or key.ctrl or key.meta { return false }
  if key.key == "Escape" {
    stop()
  } else if key.key.char_count() == 1 {
    mark = mark_for(key)

    // The take's time can run out before the playhead has caught up.
    if mark.tick <= document.bench.length { take_down(row, mark) }
  } else {
    return false
  }

  key.prevent_default()
  true
}

fn mark_for(key: KeyEvent) -> Mark {
  value = value_of(key.key)
  tick_length = document.bench.tick_length else return Mark { tick: playhead.tick, value }
  time = max(0.0, key.time_stamp - @began).round().to_int() else panic("a key has no time")
  Mark.at_time(time, value, tick_length)
}

fn take_down(row: Size, mark: Mark) {
  if @is_first_key {
    @is_first_key = false
    selection.select(:nothing)
    editor.adjust(bench => marks.cleared(bench, row))
  }

  if not editor.adjust(bench => marks.add(bench, row, mark)) { stop() }
}

// A value can't be a space or a bar, so those keys get lookalikes.
table value_of(key: Str) -> Text {
  " "  => "␣"
  "|"  => "¦"
  else => key
}

task end_take {
  run while editor.recording is not none and not playhead.is_playing

  editor.settle()
}
