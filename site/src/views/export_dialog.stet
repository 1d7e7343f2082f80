// Gives the bench as text, to copy or download, or as a link.
import browser
import icons { Icon }
import extra/code_view
import widgets/dialog
import widgets/tabs
import widgets/toasts
import ../rules/export
import ../state/document
import ../state/library

table Format | label: Str   | file_name: Str {
  plain      | "Plain text" | "diagram.txt"
  markdown   | "Markdown"   | "diagram.md"
  recipe     | "Recipe"     | "recipe.txt"
}

action copy_text(text: Text, what: Text) {
  queue if running

  if await Clipboard.write(text) {
    toasts.show("Copied the {what}.", kind: :success)
  } else {
    toasts.show("This browser wouldn't copy the {what}.", kind: :error)
  }
}

pub view ExportDialog(on.close) {
  var format = Format.plain
  live text = match @format {
    :plain => export.plain_text(document.played)
    :markdown => export.markdown(document.played)
    :recipe => document.text
  }

  <dialog.Dialog class="wide-dialog" aria-label="Export" on.close={on.close()}>
    <h2>"Export for your documentation"</h2>
    <tabs.Tabs
      id="formats"
      aria-label="Format"
      items={Format.all}
      selected={@format}
      on.select={@format = value}
    >
      view label(choice) { {choice.label} }
    </tabs.Tabs>
    <tabs.Panel id="formats" class="exported">
      <code_view.Lines text={@text} line_numbers={false}/>
    </tabs.Panel>
    <footer>
      <button class="ghost" on.click={copy_text(library.link(), "link")}>
        <Icon name={icons.link}/>"Copy a link to this bench"
      </button>
      <button on.click={on.close()}>"Close"</button>
      <button on.click={Files.download(File(["{@text}\n"], @format.file_name))}>"Download"</button>
      <button class="primary" on.click={copy_text(@text, "text")}>"Copy"</button>
    </footer>
  </dialog.Dialog>
}
