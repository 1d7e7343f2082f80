// The keyboard's shortcuts.
import browser
import widgets/shortcuts { Command }
import ./editor
import ./playhead
import ./recorder
import ./selection

pub type Action = play | back | forward | remove | escape | undo | redo

pub const all: List<Command<Action>> = [
  Command { id: :play, label: "Play or pause", keys: "p" },
  Command { id: :back, label: "Go back a tick", keys: "," },
  Command { id: :forward, label: "Go on a tick", keys: "." },
  Command { id: :remove, label: "Delete the selected event", keys: "backspace" },
  Command { id: :escape, label: "Cancel a drag, or select nothing", keys: "escape" },
  Command { id: :undo, label: "Undo", keys: "mod+z" },
  Command { id: :redo, label: "Redo", keys: "mod+shift+z" },
]

// These work too, but aren't worth a line in the help.
const aliases: List<Command<Action>> = [
  Command { id: :remove, label: "Delete the selected event", keys: "delete" },
  Command { id: :redo, label: "Redo", keys: "mod+y" },
]

var listener = shortcuts.Listener()

pub fn press(key: KeyEvent) {
  if recorder.hear(key) { return }
  if @listener.press(key, all + aliases) is some(command) { run(command) }
}

fn run(command: Action) {
  match command {
    :play => playhead.toggle_playing()
    :back => playhead.go_to(playhead.tick - 1)
    :forward => playhead.go_to(playhead.tick + 1)
    :remove => if selection.current is :mark(mark) and not is_in_menu() { editor.remove_mark(mark) }
    :escape => if editor.is_dragging { editor.cancel_drag() } else { selection.select(:nothing) }
    :undo => editor.undo()
    :redo => editor.redo()
  }
}

// There, a key that deletes is aimed at one of the menu's items, and not at the board behind it.
fn is_in_menu() -> Bool {
  browser.window.document.active_element?.closest("[role=menu]") is not none
}
