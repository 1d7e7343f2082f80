// The bar along the top of the page.
import icons { Icon }
import widgets/menus
import ../rules/bench { Bench }
import ../rules/examples
import ../rules/recipe
import ../rules/saved_list { Entry }
import ../state/document
import ../state/library
import ../state/editor
import ./export_dialog { ExportDialog }
import ./help { HelpDialog }
import ./recipe_dialog { RecipeDialog }

type Opened = recipe | export | help

pub view Toolbar() {
  var opened: Opened? = none

  <header class="toolbar">
    <span class="wordmark">
      <Icon name={icons.git_commit_horizontal}/><span>"Event Stream Timing Bench"</span>
    </span>
    <Benches/>
    <Tool label="Undo" disabled={not document.can_undo} on.click={editor.undo()}>
      <Icon name={icons.undo_2}/>
    </Tool>
    <Tool label="Redo" disabled={not document.can_redo} on.click={editor.redo()}>
      <Icon name={icons.redo_2}/>
    </Tool>
    <Tool label="Edit as text" on.click={@opened = :recipe}><Icon name={icons.code}/></Tool>
    <Tool label="Help" on.click={@opened = :help}><Icon name={icons.circle_question_mark}/></Tool>
    <button class="primary" on.click={@opened = :export}>
      <Icon name={icons.file_text}/>"Export"
    </button>
  </header>
  match @opened {
    some(:recipe) => <RecipeDialog on.close={@opened = none}/>
    some(:export) => <ExportDialog on.close={@opened = none}/>
    some(:help) => <HelpDialog on.close={@opened = none}/>
    none => {}
  }
}

view Benches() {
  <menus.Menu class="ghost" popup_class="benches">
    view label() { <Icon name={icons.library}/>"Examples" }
    for example in examples.all key example.recipe { <BenchItem text={example.recipe}/> }
    <hr/>
    <BenchItem text={examples.blank}/>
    if not library.other_entries.is_empty() {
      <div role="group" aria-label="Your other benches">
        <h2 aria-hidden="true">"Your other benches"</h2>
        // With this key, the focus stays on its bench when another tab's save moves the list.
        for entry in library.other_entries key entry { <OwnBench entry={entry}/> }
      </div>
    }
  </menus.Menu>
}

view BenchItem(text: Str) {
  bench = recipe.try_read(text) else return

  <menus.MenuItem on.click={library.open(text)}>
    <span>{bench.shown_title()}</span>
    <code>" {steps_of(bench)}"</code>
  </menus.MenuItem>
}

// Its events are shown too, so that two benches with one title can be told apart unopened.
view OwnBench(entry: Entry) {
  bench = recipe.try_read(entry.recipe) else return
  title = bench.shown_title()
  events = bench.tracks().map(recipe.write_track).join("")

  <menus.MenuItem on.click={library.open(entry.recipe)}>
    <span>{title}</span>
    <code>" {steps_of(bench)}"</code>
    <small>{events}</small>
  </menus.MenuItem>
  <menus.MenuItem
    class="delete"
    aria-label="Delete {title}"
    on.click={library.delete(entry, title)}
  >
    <Icon name={icons.trash}/>
  </menus.MenuItem>
}

fn steps_of(bench: Bench) -> Text { bench.steps().map(step => step.operation.name).join(" ") }

view Tool(label: Str, children: view(), ...button) {
  <button class="ghost icon" aria-label={label} data-tip={label} ...>children()</button>
}
