// A bench for finding out why an event came late, or never came at all.
import extra/panes { Pane, Panes }
import widgets/toasts
import widgets/tooltips
import ./state/commands
import ./views/toolbar { Toolbar }
import ./views/inspector { Inspector }
import ./views/board { Board }
import ./views/heading { Heading }

const layout = [
  Pane { label: "Timeline", least: 160 },
  Pane { label: "Inspector", size: 236, least: 100 },
]

view Page() {
  <main class="app" on.keydown={commands.press(event)}>
    <Toolbar/>
    <Heading/>
    <Panes class="workspace" panes={layout} is_stacked>
      view pane(index) {
        if index == 0 { <Board/> } else { <Inspector/> }
      }
    </Panes>
    <toasts.ToastList/>
    <tooltips.Tooltips/>
  </main>
}
