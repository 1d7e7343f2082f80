// The panels under the board, which follow the selection.
import ../state/selection
import ./fate { Fate }
import ./now { Happenings }

pub view Inspector() {
  <div class="inspector">
    if selection.event_id is some(id) { <Fate id={id}/> } else { <Welcome/> }
    <Happenings/>
  </div>
}

view Welcome() {
  <section class="panel">
    <h2>"Select any event to see what became of it"</h2>
  </section>
}
