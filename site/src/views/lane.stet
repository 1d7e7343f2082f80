// One row of the board, with its label and its events.
import icons { Icon }
import ../rules/layout { Bar, Cross, Marble, RowLayout }
import ../rules/recipe
import ../state/document

// How far across the timeline a tick is.
pub fn percent(tick: Int) -> F64 { 100.0 * F64(tick) / F64(document.bench.length) }

pub view Lane(row: Size, drawn: RowLayout) {
  live end = document.played.lanes.get(row)?.last()?.ending?.tick

  <div class="lane" style.height="{drawn.height}px" style.--axis="{drawn.axis - drawn.top}px">
    <Label row={row}/>
    <div class="field">
      <div class="line" style.width="{percent(@end else document.bench.length)}%"></div>
      if @end is some(tick) { <div class="finish" style.left="{percent(tick)}%"></div> }
      for at, bar in drawn.bars key at { <TimerBar bar={bar} top={drawn.top}/> }
      for at, cross in drawn.crosses key at { <DropCross cross={cross} top={drawn.top}/> }
      for at, marble in drawn.marbles key at { <EventMarble marble={marble} top={drawn.top}/> }
    </div>
    <div class="tail"></div>
  </div>
}

view Label(row: Size) {
  <div class="head">
    <strong>{document.bench.rows.get(row)?.name else ""}</strong>
    if document.bench.step(row) is some(step) {
      <small>{recipe.formula(document.bench, step)}</small>
    }
  </div>
}

view TimerBar(bar: Bar, top: Int) {
  <div
    class="bar color-{bar.color}"
    style.left="{percent(bar.from)}%"
    style.width="{percent(bar.to - bar.from)}%"
    style.top="{bar.y - top}px"
  ></div>
}

view DropCross(cross: Cross, top: Int) {
  <div class="cross" style.left="{percent(cross.drop.tick)}%" style.top="{cross.y - top}px">
    <Icon name={icons.x}/>
  </div>
}

view EventMarble(marble: Marble, top: Int) {
  <div
    class="marble color-{marble.color}"
    class.vanished={marble.has_vanished}
    style.left="{percent(marble.event.id.tick)}%"
    style.top="{marble.y - top}px"
  >
    {marble.label}
  </div>
}
