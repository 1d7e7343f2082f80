// The bench's title and note, and the buttons that add to it.
import icons { Icon }
import widgets/menus
import ../rules/bench { Problem }
import ../rules/exact
import ../rules/millis
import ../rules/stack
import ../state/document
import ../state/editor
import ./fields { TextField }
import ./log_dialog { LogDialog }
import ./operation_menu { OperationMenu }

const lengths: List<Int> = [20, 30, 40, 60, 80, 120]

pub view Heading() {
  var is_pasting = false

  <header class="heading">
    <hgroup>
      <h1>{document.bench.shown_title()}</h1>
      <p>{document.bench.note}</p>
    </hgroup>
    <div class="additions">
      <Details/>
      <button class="ghost paste" aria-label="Paste a log" on.click={@is_pasting = true}>
        <Icon name={icons.clipboard_paste}/><span class="wide-only">"Paste a log"</span>
      </button>
      <button on.click={editor.restack(bench => stack.add_track(bench))}>
        <Icon name={icons.plus}/>"Add track"
      </button>
      <OperationMenu
        on.choose={editor.restack(bench => stack.add_step(bench, bench.rows.size - 1, value))}
      >
        <Icon name={icons.plus}/>"Add step"
      </OperationMenu>
    </div>
  </header>
  if @is_pasting { <LogDialog on.close={@is_pasting = false}/> }
}

view Details() {
  live choices = if lengths.has(document.bench.length) {
    lengths
  } else {
    (lengths + [document.bench.length]).sorted()
  }

  <menus.Popover
    class="ghost"
    popup_label="Title, note, length and tick length"
    popup_class="about"
  >
    view label() { <Icon name={icons.pencil}/>"Details" }
    <label>
      "Title"
      <TextField
        text={document.bench.title}
        on.edit={editor.adjust(bench => bench.with_words(value, bench.note))}
      />
    </label>
    <label>
      "Note"
      <TextField
        text={document.bench.note}
        on.edit={editor.adjust(bench => bench.with_words(bench.title, value))}
      />
    </label>
    <label>
      "Length"
      <select
        value={Int(document.bench.length)}
        on.change={editor.attempt(bench => bench.with_length(value))}
      >
        for length in @choices { <option value="{length}">"{length} ticks"</option> }
      </select>
    </label>
    <TickLengthField/>
  </menus.Popover>
}

// Unlike the title, this waits until it's left, since the 1 on the way to 100 is a tick length too.
view TickLengthField() {
  var typed: Text? = none

  fn apply() {
    if @typed.take() is some(text) { apply_tick_length(text) }
  }

  // A click outside takes the field away, which gives it no change.
  task visit {
    on_exit(() => apply())
    await sleep(forever)
  }

  <label>
    "Tick length in ms"
    <input
      inputmode="numeric"
      autocomplete="off"
      placeholder="None"
      aria-label="Tick length in ms"
      value={@typed else document.bench.tick_length.map(size => "{size}") else ""}
      on.input={@typed = value}
      on.change={apply()}
      on.keydown.escape={@typed = none}
    />
    <small>"From 1 to {millis.max_tick_length}, or empty for none. Press Enter to set it."</small>
  </label>
}

fn apply_tick_length(text: Str) {
  editor.attempt(bench => {
    wanted = millis.read_tick_length(text)
    if wanted is none and not text.is_blank() { fail Problem { message: millis.tick_length_rule } }
    exact.with_tick_length(bench, wanted)
  })
}
