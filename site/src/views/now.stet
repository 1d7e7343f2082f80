// What the bench is doing at the playhead.
import ../rules/moment { Holding }
import ../state/document
import ../state/playhead
import ./chips { EventChip }

// A row's pending timers and held values.
pub view Holdings(row: Size) {
  if row >= document.played.lanes.size { return }

  holdings = moment.holdings(document.played, row, playhead.tick)

  <ul class="holdings" aria-label="Held by {document.name(row)}">
    for holding in holdings key holding.event { <HoldingLine holding={holding}/> }
    if holdings.is_empty() {
      <li class="muted">{moment.status(document.played, row, playhead.tick)}</li>
    }
  </ul>
}

view HoldingLine(holding: Holding) {
  <li>
    if holding.event is some(id) { <EventChip id={id}/> }
    <span>" {holding.text}"</span>
    if holding.timer is some(timer) {
      elapsed = 100 * (playhead.tick - timer.start) / (timer.due - timer.start)
      <span class="clock" style.--elapsed="{elapsed}%"></span>
    }
  </li>
}

pub view Happenings() {
  live happenings = moment.happenings(document.played, playhead.tick)

  <section class="panel" aria-label="This tick">
    <h2>"During tick {playhead.tick}, in order"</h2>
    if @happenings.is_empty() {
      <p class="muted">"Nothing happens. Drag along the ruler to move through time."</p>
    } else {
      <ol class="happenings">
        for happening in @happenings key happening.row {
          <li><b>{document.name(happening.row)}</b>" {happening.text}."</li>
        }
      </ol>
    }
    <div class="all-holdings">
      <h2>"After tick {playhead.tick}"</h2>
      for row in document.bench.row_numbers() { <b>{document.name(row)}</b><Holdings row={row}/> }
    </div>
    <small class="footnote">
      "Rows go from top to bottom. In each, timers fire first, then its first source arrives, then its second, and finishing comes last."
    </small>
  </section>
}
