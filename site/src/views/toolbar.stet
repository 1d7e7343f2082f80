// The bar along the top of the page.
import icons { Icon }
import widgets/menus
import ../rules/examples
import ../rules/recipe
import ../state/document
import ../state/library
import ../state/editor
import ./export_dialog { ExportDialog }
import ./help { HelpDialog }
import ./recipe_dialog { RecipeDialog }

type Opened = recipe | export | help

pub view Toolbar() {
  var opened: Opened? = none

  <header class="toolbar">
    <span class="wordmark">
      <Icon name={icons.git_commit_horizontal}/><span>"Event Stream Timing Bench"</span>
    </span>
    <Benches/>
    <Tool label="Undo" disabled={not document.can_undo} on.click={editor.undo()}>
      <Icon name={icons.undo_2}/>
    </Tool>
    <Tool label="Redo" disabled={not document.can_redo} on.click={editor.redo()}>
      <Icon name={icons.redo_2}/>
    </Tool>
    <Tool label="Edit as text" on.click={@opened = :recipe}><Icon name={icons.code}/></Tool>
    <Tool label="Help" on.click={@opened = :help}><Icon name={icons.circle_question_mark}/></Tool>
    <button class="primary" on.click={@opened = :export}>
      <Icon name={icons.file_text}/>"Export"
    </button>
  </header>
  match @opened {
    some(:recipe) => <RecipeDialog on.close={@opened = none}/>
    some(:export) => <ExportDialog on.close={@opened = none}/>
    some(:help) => <HelpDialog on.close={@opened = none}/>
    none => {}
  }
}

view Benches() {
  <menus.Menu class="ghost" popup_class="benches">
    view label() { <Icon name={icons.library}/>"Examples" }
    for example in examples.all key example.recipe { <BenchItem text={example.recipe}/> }
    <hr/>
    <BenchItem text={examples.blank}/>
    if not document.others.is_empty() {
      <div role="group" aria-label="Your other benches">
        <h2 aria-hidden="true">"Your other benches"</h2>
        for at, text in document.others key at { <BenchItem text={text}/> }
      </div>
    }
  </menus.Menu>
}

view BenchItem(text: Str) {
  bench = recipe.try_read(text) else return
  steps = bench.row_numbers().filter_map(row => bench.step(row)?.operation.name).join(" ")

  <menus.MenuItem on.click={library.open(text)}>
    <span>{bench.shown_title()}</span>
    <code>" {steps}"</code>
  </menus.MenuItem>
}

view Tool(label: Str, children: view(), ...button) {
  <button class="ghost icon" aria-label={label} data-tip={label} ...>children()</button>
}
