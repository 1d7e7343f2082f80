// A row's label, which selects the row and has a slider for its main setting.
import icons { Icon }
import ../rules/glossary
import ../rules/step { Amount, Step, max_amount }
import ../state/document
import ../state/editor
import ../state/recorder
import ../state/selection

pub view Label(row: Size) {
  live step = document.bench.step(row)
  live is_selected = selection.current == :row(row)

  <div class="head" class.selected={@is_selected}>
    <button
      class="plain label"
      aria-label="Row {document.name(row)}"
      aria-pressed={@is_selected}
      on.click={selection.select(:row(row))}
    >
      <span class="names">
        <b>{document.name(row)}</b>
        if @step is some(step) { <span class="sources">" ← {source_names(step)}"</span> }
        if document.bench.outputs().has(row) { <span class="badge primary">" output"</span> }
      </span>
      <small>{@step?.operation.label else "Input track"}</small>
    </button>
    if @step is some(step) and step.operation.setting != :nothing {
      <div class="setting">
        <AmountSlider
          aria-label="Setting of {document.name(row)}"
          amount={step.amount}
          on.slide={editor.adjust_step(row, Step { ..step, amount: value })}
        />
        <small>
          {glossary.amounts(step)}
          if glossary.waits(step, document.bench.tick_length) is some(waits) {
            <span>" {waits}"</span>
          }
        </small>
      </div>
    }
    if @step is none { <RecordButton row={row}/> }
  </div>
}

view RecordButton(row: Size) {
  live is_on = editor.recording == row

  <button
    class="ghost small record wide-only"
    aria-label="Record keys onto {document.name(row)}"
    aria-pressed={@is_on}
    on.click={if @is_on { recorder.stop() } else { recorder.start(row, event) }}
  >
    <Icon name={icons.circle}/>
    if @is_on { "Type now…" } else { "Record" }
  </button>
}

fn source_names(step: Step) -> Text {
  step.sources().map(source => document.name(source)).join(", ")
}

pub view AmountSlider(amount: Int, on.slide: Amount, ...input) {
  <input
    type="range"
    min="1"
    max={max_amount}
    value={amount}
    on.input={if Amount.of(value) is some(chosen) { on.slide(chosen) }}
    on.change={editor.settle()}
    ...
  />
}
