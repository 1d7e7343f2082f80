// One row of the board, with its label and its events.
import icons { Icon }
import ../rules/layout { Bar, Cross, Marble, RowLayout }
import ../rules/recipe
import ../state/document
import ../state/selection
import ./now { Holdings }

// How far across the timeline a tick is.
pub fn percent(tick: Int) -> F64 { 100.0 * F64(tick) / F64(document.bench.length) }

pub view Lane(row: Size, drawn: RowLayout) {
  live end = document.played.lanes.get(row)?.last()?.ending?.tick

  <div class="lane" style.height="{drawn.height}px" style.--axis="{drawn.axis - drawn.top}px">
    <Label row={row}/>
    <div class="field">
      <div class="line" style.width="{percent(@end else document.bench.length)}%"></div>
      if @end is some(tick) { <div class="finish" style.left="{percent(tick)}%"></div> }
      for at, bar in drawn.bars key at { <TimerBar bar={bar} top={drawn.top}/> }
      for at, cross in drawn.crosses key at { <DropCross cross={cross} top={drawn.top}/> }
      for at, marble in drawn.marbles key at { <EventMarble marble={marble} top={drawn.top}/> }
    </div>
    <div class="tail"><Holdings row={row}/></div>
  </div>
}

view Label(row: Size) {
  <div class="head">
    <strong>{document.name(row)}</strong>
    if document.bench.step(row) is some(step) {
      <small>{recipe.formula(document.bench, step)}</small>
    }
  </div>
}

view TimerBar(bar: Bar, top: Int) {
  <div
    class="bar color-{bar.color}"
    class.dimmed={selection.is_dimmed(bar.owner)}
    style.left="{percent(bar.from)}%"
    style.width="{percent(bar.to - bar.from)}%"
    style.top="{bar.y - top}px"
  ></div>
}

// A cross at the end of a wait is nudged back along it, off the wire of the event that ended it.
view DropCross(cross: Cross, top: Int) {
  drop = cross.drop
  label = document.marble(drop.event)?.label else return

  <button
    class="plain cross color-{cross.color}"
    class.waited={drop.tick > drop.event.tick}
    class.dimmed={selection.is_dimmed(drop.event)}
    style.left="{percent(drop.tick)}%"
    style.top="{cross.y - top}px"
    aria-label="{label} dropped by {document.name(drop.row)} at tick {drop.tick}"
    data-tip="{document.name(drop.row)} dropped “{label}”"
    on.click={selection.select_event(drop.event)}
  >
    <Icon name={icons.x}/>
  </button>
}

view EventMarble(marble: Marble, top: Int) {
  id = marble.event.id

  <button
    class="plain marble color-{marble.color}"
    class.vanished={marble.has_vanished}
    class.dimmed={selection.is_dimmed(id)}
    style.left="{percent(id.tick)}%"
    style.top="{marble.y - top}px"
    aria-label="{marble.label} in {document.name(id.row)} at tick {id.tick}"
    aria-pressed={selection.event_id == id}
    on.click={selection.select_event(id)}
  >
    {marble.label}
  </button>
}
