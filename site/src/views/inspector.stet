// The panels under the board, which follow the selection.
import icons { Icon }
import ../state/selection
import ./fate { Fate, Origins }
import ./leeway { Leeway }
import ./now { Happenings }
import ./row_panel { RowPanel }

pub view Inspector() {
  <div class="inspector">
    if selection.event_id is some(id) {
      <Fate id={id}/>
      if selection.current is :mark(mark) { <Leeway mark={mark}/> } else { <Origins id={id}/> }
    } else if selection.current is :row(row) {
      <RowPanel key={row} row={row}/>
    } else {
      <Welcome/>
    }
    <Happenings/>
  </div>
}

view Welcome() {
  <section class="panel welcome">
    <h2>"Select any event to see what became of it"</h2>
    <p>
      "Drag an event along its track, or click an empty spot to add one. Click a row's name to change that row."
    </p>
    <Legend/>
  </section>
}

view Legend() {
  <ul class="legend color-0">
    <li><span><span class="marble">"a"</span></span>"An event"</li>
    <li><span><span class="bar"></span></span>"A timer"</li>
    <li><span><span class="marble vanished">"a"</span></span>"One that was lost on the way"</li>
    <li><span><span class="cross"><Icon name={icons.x}/></span></span>"Where one was dropped"</li>
    <li><span><span class="finish"></span></span>"The end of a stream"</li>
  </ul>
}
