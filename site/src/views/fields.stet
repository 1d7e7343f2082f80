// Fields whose every keystroke changes the bench. A visit to one is a single step for Undo.
import ../state/editor

// While what's typed isn't what the bench took, the field shows its `rule`.
pub view TextField(text: Str, rule: Str = "", on.edit: Text, ...input) {
  var typed: Text? = none
  live is_refused = not rule.is_empty() and @typed is some(words) and words != text

  // A visit also ends when the field is taken away, which gives it no blur.
  task visit {
    run while @typed is not none

    on_exit(() => editor.end_typing())
    await sleep(forever)
  }

  <input
    value={@typed else text}
    autocomplete="off"
    autocapitalize="off"
    spellcheck="false"
    aria-invalid={@is_refused}
    on.input={
      @typed = value
      on.edit(value)
    }
    on.blur={@typed = none}
    ...
  />
  if @is_refused { <small class="refusal" role="alert">{rule}</small> }
}
