// A bench for finding out why an event came late, or never came at all.
import extra/panes { Pane, Panes }
import widgets/tooltips
import ./state/document
import ./views/inspector { Inspector }
import ./views/board { Board }

const layout = [
  Pane { label: "Timeline", least: 160 },
  Pane { label: "Inspector", size: 236, least: 100 },
]

view Page() {
  <main class="app">
    <header class="heading">
      <h1>{document.bench.title}</h1>
      <p>{document.bench.note}</p>
    </header>
    <Panes class="workspace" panes={layout} is_stacked>
      view pane(index) {
        if index == 0 { <Board/> } else { <Inspector/> }
      }
    </Panes>
    <tooltips.Tooltips/>
  </main>
}
