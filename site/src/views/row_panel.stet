// Explains the selected row, and has the controls that change it.
import icons { Icon }
import ../rules/bench { Track, max_name_size }
import ../rules/event { Side }
import ../rules/glossary
import ../rules/marks
import ../rules/millis
import ../rules/recipe
import ../rules/stack
import ../rules/step { Operation, Step }
import ../state/document
import ../state/editor
import ../state/playhead
import ./fields { TextField }
import ./label { AmountSlider }
import ./operation_menu { OperationMenu }

pub view RowPanel(row: Size) {
  if row >= document.bench.rows.size { return }

  name = document.name(row)

  <section class="panel row-panel" aria-label="Row">
    if document.bench.step(row) is some(step) {
      <h2><b>"{name} = {recipe.formula(document.bench, step)}"</b></h2>
      <p>{glossary.meaning(document.bench, step)}</p>
    } else {
      <h2><b>{name}</b></h2>
      <p>
        "An input track. Click an empty spot on it to add an event, and drag events to move them."
      </p>
    }
    <p class="tally muted">{glossary.tally(document.played, row)}</p>
    <div class="settings">
      <label>
        "Name"
        <TextField
          text={name}
          rule="Up to {max_name_size} of a to z, digits and _, and not another row's name."
          on.edit={editor.adjust_quietly(bench => stack.with_name(bench, row, value))}
        />
      </label>
      match document.bench.rows[row].body {
        :track(track) => <TrackSettings row={row} track={track}/>
        :step(step) => <StepSettings row={row} step={step}/>
      }
    </div>
    <RowButtons row={row}/>
  </section>
}

view RowButtons(row: Size) {
  <div class="controls">
    <OperationMenu
      class="small"
      on.choose={editor.restack(bench => stack.splice_step(bench, row, value))}
    >
      <Icon name={icons.between_horizontal_start}/>"Insert a step after"
    </OperationMenu>
    <OperationMenu
      class="small"
      on.choose={editor.restack(bench => stack.add_step(bench, row, value))}
    >
      <Icon name={icons.git_branch}/>"Branch off"
    </OperationMenu>
    <button class="small" on.click={editor.remove_row(row)}>
      <Icon name={icons.trash}/>"Remove row"
    </button>
  </div>
}

view TrackSettings(row: Size, track: Track) {
  fn set_finishes(finishes: Bool) {
    end: Size? = if finishes { document.bench.length } else { none }
    editor.attempt(bench => marks.with_end(bench, row, end))
  }

  <button on.click={editor.add_mark(row, playhead.tick)}>"Add an event at {playhead.tick}"</button>
  <button
    disabled={track.marks.is_empty() and track.end is none}
    on.click={editor.attempt(bench => marks.cleared(bench, row))}
  >
    "Clear"
  </button>
  <label class="toggle">
    <input
      type="checkbox"
      role="switch"
      checked={track.end is not none}
      on.change={set_finishes(checked)}
    />
    "Finishes"
  </label>
}

view StepSettings(row: Size, step: Step) {
  <label class="roomy">
    "Operation"
    <select
      value={step.operation}
      on.change={editor.restack(bench => stack.with_operation(bench, row, value))}
    >
      for operation in Operation.all {
        <option value={operation.name}>{operation.label}</option>
      }
    </select>
  </label>
  if step.second is some(second) {
    <Source label="First source" row={row} side={:first} source={step.first}/>
    <Source label="Second source" row={row} side={:second} source={second}/>
  } else {
    <Source label="Source" row={row} side={:first} source={step.first}/>
  }
  if step.operation.setting == :latencies {
    other = step.other_amount else step.amount
    <label class.roomy={document.bench.tick_length is not none}>
      "Every other one: {other}{millis.aside(other, document.bench.tick_length)}"
      <AmountSlider
        aria-label="Ticks for every other request"
        amount={other}
        on.slide={editor.adjust_step(row, Step {
          ..step,
          other_amount: if value == step.amount { none } else { value },
        })}
      />
    </label>
  }
}

view Source(label: Str, row: Size, side: Side, source: Size) {
  <label>
    {label}
    <select
      value={source}
      on.change={editor.attempt(bench => stack.with_source(bench, row, side, value))}
    >
      for above in 0..row { <option value="{above}">{document.name(above)}</option> }
    </select>
  </label>
}
