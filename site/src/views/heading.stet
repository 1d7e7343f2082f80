// The bench's title and note, and the buttons that add to it.
import icons { Icon }
import widgets/menus
import ../rules/stack
import ../state/document
import ../state/editor
import ./fields { TextField }
import ./operation_menu { OperationMenu }

const lengths: List<Int> = [20, 30, 40, 60, 80, 120]

pub view Heading() {
  <header class="heading">
    <hgroup>
      <h1>{document.bench.shown_title()}</h1>
      <p>{document.bench.note}</p>
    </hgroup>
    <div class="additions">
      <Details/>
      <button on.click={editor.restack(bench => stack.add_track(bench))}>
        <Icon name={icons.plus}/>"Add track"
      </button>
      <OperationMenu
        on.choose={editor.restack(bench => stack.add_step(bench, bench.rows.size - 1, value))}
      >
        <Icon name={icons.plus}/>"Add step"
      </OperationMenu>
    </div>
  </header>
}

view Details() {
  live choices = if lengths.has(document.bench.length) {
    lengths
  } else {
    (lengths + [document.bench.length]).sorted()
  }

  <menus.Popover class="ghost" popup_label="Title, note and length" popup_class="about">
    view label() { <Icon name={icons.pencil}/>"Details" }
    <label>
      "Title"
      <TextField
        text={document.bench.title}
        on.edit={editor.adjust(bench => bench.with_words(value, bench.note))}
      />
    </label>
    <label>
      "Note"
      <TextField
        text={document.bench.note}
        on.edit={editor.adjust(bench => bench.with_words(bench.title, value))}
      />
    </label>
    <label>
      "Length"
      <select
        value={Int(document.bench.length)}
        on.change={editor.attempt(bench => bench.with_length(value))}
      >
        for length in @choices { <option value="{length}">"{length} ticks"</option> }
      </select>
    </label>
  </menus.Popover>
}
