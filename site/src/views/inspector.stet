// The panels under the board, which follow the selection.
import ../state/selection
import ./fate { Fate, Origins }
import ./leeway { Leeway }
import ./now { Happenings }
import ./row_panel { RowPanel }

pub view Inspector() {
  <div class="inspector">
    if selection.event_id is some(id) {
      <Fate id={id}/>
      if selection.current is :mark(mark) { <Leeway mark={mark}/> } else { <Origins id={id}/> }
    } else if selection.current is :row(row) {
      <RowPanel key={row} row={row}/>
    } else {
      <Welcome/>
    }
    <Happenings/>
  </div>
}

view Welcome() {
  <section class="panel welcome">
    <h2>"Nothing is selected"</h2>
    <p class="headline">"Click any event to see what became of it."</p>
    <p>
      "You'll see each step that it reached, which one dropped it and why, and how far it can slide before the output changes."
    </p>
    <p>"Click a row's name to change what that row does."</p>
  </section>
}
