// The things that are drawn on a timeline. Each is given the `top` of the lane that it's in.
import icons { Icon }
import ../rules/layout { Bar, Cross, Marble }
import ../state/document
import ../state/selection

// How far across the timeline a tick is.
pub fn percent(tick: Int) -> F64 { 100.0 * F64(tick) / F64(document.bench.length) }

// On the selected event's way, a timer that was canceled also shows how much longer it needed.
pub view TimerBar(bar: Bar, top: Int) {
  due = min(bar.due, document.bench.length)

  if bar.to < due and bar.owner is some(owner) and selection.downstream.has(owner) {
    <div
      class="bar unfired color-{bar.color}"
      style.left="{percent(bar.from)}%"
      style.width="{percent(due - bar.from)}%"
      style.top="{bar.y - top}px"
    ></div>
  }
  <div
    class="bar color-{bar.color}"
    class.dimmed={selection.is_dimmed(bar.owner)}
    style.left="{percent(bar.from)}%"
    style.width="{percent(bar.to - bar.from)}%"
    style.top="{bar.y - top}px"
  ></div>
}

pub view DropCross(cross: Cross, top: Int) {
  drop = cross.drop
  label = document.marble(drop.event)?.label else return

  <button
    class="plain cross color-{cross.color}"
    class.dimmed={selection.is_dimmed(drop.event)}
    style.left="{percent(drop.tick)}%"
    style.margin-left="{-cross.nudge}px"
    style.top="{cross.y - top}px"
    aria-label="{label} dropped by {document.name(drop.row)} at tick {drop.tick}"
    data-tip="{document.name(drop.row)} dropped “{label}”"
    on.click={selection.select_event(drop.event)}
  >
    <Icon name={icons.x}/>
  </button>
}

pub view EventMarble(marble: Marble, top: Int, ...button) {
  id = marble.event.id

  <button
    class="plain marble color-{marble.color}"
    class.vanished={marble.has_vanished}
    class.dimmed={selection.is_dimmed(id)}
    style.left="{percent(id.tick)}%"
    style.top="{marble.y - top}px"
    aria-label="{marble.label} in {document.name(id.row)} at tick {id.tick}"
    aria-pressed={selection.event_id == id}
    on.click={selection.select_event(id)}
    ...
  >
    {marble.label}
  </button>
}
