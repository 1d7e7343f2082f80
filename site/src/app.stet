// A bench for finding out why an event came late, or never came at all.
import site
import extra/panes { Pane, Panes }
import widgets/toasts
import widgets/tooltips
import ./state/commands
import ./views/toolbar { Toolbar }
import ./views/inspector { Inspector }
import ./views/board { Board }
import ./views/rounding { RoundingWarning }
import ./views/heading { Heading }

// The built site works in any folder.
const config = site.Config { base: "./" }

const layout = [
  Pane { label: "Timeline", least: 160 },
  Pane { label: "Inspector", size: 236, least: 100 },
]

view Page() {
  <main class="app" on.keydown={commands.press(event)}>
    <Toolbar/>
    <Heading/>
    <Panes class="workspace" panes={layout} is_stacked>
      view pane(index) {
        if index == 0 { <div class="upper"><Board/><RoundingWarning/></div> } else { <Inspector/> }
      }
    </Panes>
    <toasts.ToastList/>
    <tooltips.Tooltips popup_class="tip"/>
  </main>
}
