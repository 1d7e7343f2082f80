// Edits the whole bench as a recipe.
import router
import extra/code_view
import widgets/dialog
import ../rules/recipe { Mistake }
import ../state/document
import ../state/editor
import ../state/selection
import ./mistake { MistakeLine, underline }

// Only Cancel throws away what has been typed. A click outside doesn't, and nor does Escape, which
// is also the keyboard's way out of the field.
pub view RecipeDialog(on.close) {
  var draft = document.text
  live mistake = mistake_in(@draft)
  live is_edited = @draft != document.text

  task guard_draft {
    run while @is_edited

    await router.ask_before_leaving("Leave without applying the text?")
  }

  fn apply() {
    bench = recipe.try_read(@draft) else return
    editor.attempt(_ => bench)
    selection.select(:nothing)
    on.close()
  }

  <dialog.AlertDialog
    class="wide-dialog"
    aria-label="Edit as text"
    on.close={if not @is_edited { on.close() }}
  >
    <h2>"Edit as text"</h2>
    <p class="muted">
      "A track lists each event as " <code>"value@tick"</code> ", with " <code>"|"</code>
      " for its end. A step reads the rows above it. With a line such as " <code>"tick 50ms"</code>
      ", times and settings can be written as " <code>"300ms"</code>
      ". Tab indents, so press Escape first to reach the buttons."
    </p>
    <code_view.CodeField
      aria-label="Recipe"
      value={edit @draft}
      marks={underline(@draft, @mistake)}
    />
    <MistakeLine mistake={@mistake}/>
    <footer>
      <button on.click={on.close()}>"Cancel"</button>
      <button class="primary" disabled={@mistake is not none} on.click={apply()}>"Apply"</button>
    </footer>
  </dialog.AlertDialog>
}

fn mistake_in(text: Str) -> Mistake? {
  _ = recipe.read(text) catch mistake { return mistake }
  none
}
