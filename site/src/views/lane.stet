// One row of the board, with its label and its events.
import ../rules/layout { RowLayout }
import ../state/document
import ../state/editor
import ./label { Label }
import ./now { Holdings }
import ./pieces { DropCross, EventMarble, TimerBar, percent }
import ./track { TrackEvents }

pub view Lane(row: Size, drawn: RowLayout) {
  live end = document.played.lanes.get(row)?.last()?.ending?.tick

  <div
    class="lane"
    id="lane-{row}"
    style.height="{drawn.height}px"
    style.--axis="{drawn.axis - drawn.top}px"
  >
    <Label row={row}/>
    <div
      class="field"
      on.pointermove={editor.drag(event)}
      on.pointerup={editor.let_go(event)}
      on.pointercancel={editor.cancel_drag()}
    >
      <div class="line" style.width="{percent(@end else document.bench.length)}%"></div>
      if document.bench.track(row) is some(track) {
        <TrackEvents row={row} track={track} top={drawn.top}/>
      } else {
        <StepEvents drawn={drawn} end={@end}/>
      }
    </div>
    <div class="tail"><Holdings row={row}/></div>
  </div>
}

view StepEvents(drawn: RowLayout, end: Size?) {
  if end is some(tick) { <div class="finish" style.left="{percent(tick)}%"></div> }
  for at, bar in drawn.bars key at { <TimerBar bar={bar} top={drawn.top}/> }
  for at, cross in drawn.crosses key at { <DropCross cross={cross} top={drawn.top}/> }
  for at, marble in drawn.marbles key at { <EventMarble marble={marble} top={drawn.top}/> }
}
