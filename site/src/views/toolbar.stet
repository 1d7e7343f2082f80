// The bar along the top of the page.
import icons { Icon }
import ../state/document
import ../state/editor

pub view Toolbar() {
  <header class="toolbar">
    <span class="wordmark">
      <Icon name={icons.git_commit_horizontal}/><span>"Event Stream Timing Bench"</span>
    </span>
    <Tool label="Undo" disabled={not document.can_undo} on.click={editor.undo()}>
      <Icon name={icons.undo_2}/>
    </Tool>
    <Tool label="Redo" disabled={not document.can_redo} on.click={editor.redo()}>
      <Icon name={icons.redo_2}/>
    </Tool>
  </header>
}

view Tool(label: Str, children: view(), ...button) {
  <button class="ghost icon" aria-label={label} data-tip={label} ...>children()</button>
}
