// Takes a log of events with their times in milliseconds.
import router
import extra/code_view
import widgets/dialog
import ../rules/bench { Bench }
import ../rules/log
import ../rules/millis
import ../rules/recipe { Mistake }
import ../state/document
import ../state/editor
import ../state/selection
import ./mistake { MistakeLine, underline }

// As with a recipe, only Cancel throws away what has been typed.
pub view LogDialog(on.close) {
  var draft = ""
  var typed_tick_length = ""

  // A log isn't called wrong until it has been tried. From then on, the reason follows each edit.
  var has_tried = false
  live mistake = if @has_tried {
    mistake_in(document.bench, @draft, @typed_tick_length)
  } else {
    none
  }

  task guard_draft {
    run while not @draft.is_empty()

    await router.ask_before_leaving("Leave without applying the log?")
  }

  fn apply() {
    bench = with_log(document.bench, @draft, @typed_tick_length) catch Mistake(_) {
      @has_tried = true
      return
    }

    editor.attempt(_ => bench)
    selection.select(:nothing)
    on.close()
  }

  <dialog.AlertDialog
    class="wide-dialog log-dialog"
    aria-label="Paste a log"
    on.close={if @draft.is_empty() { on.close() }}
  >
    <h2>"Paste a log"</h2>
    <p class="muted">
      "Each line has a time in milliseconds, a track's name and a value, as in "
      <code>"290 keys ca"</code>
      ". The value " <code>"|"</code>
      " ends the track. The log replaces what's on each track that it names. Tab indents, so press Escape first to move on."
    </p>
    <code_view.CodeField aria-label="Log" value={edit @draft} marks={underline(@draft, @mistake)}/>
    if document.bench.tick_length is some(size) {
      <p class="muted">"A tick is {size} ms. You can change that in Details."</p>
    } else {
      <label class="tick-length">
        "Tick length in ms"
        <input
          inputmode="numeric"
          autocomplete="off"
          value={edit @typed_tick_length}
          on.keydown.enter.prevent={apply()}
        />
      </label>
    }
    <MistakeLine mistake={@mistake}/>
    <footer>
      <button on.click={on.close()}>"Cancel"</button>
      <button class="primary" on.click={apply()}>"Apply"</button>
    </footer>
  </dialog.AlertDialog>
}

fn with_log(bench: Bench, text: Str, typed_tick_length: Str) -> Bench fails Mistake {
  tick_length = bench.tick_length
    else millis.read_tick_length(typed_tick_length)
    else fail Mistake { message: "Give a tick length. {millis.tick_length_rule}", line: none }
  log.pasted(bench, text, tick_length)
}

fn mistake_in(bench: Bench, text: Str, typed_tick_length: Str) -> Mistake? {
  _ = with_log(bench, text, typed_tick_length) catch mistake { return mistake }
  none
}
