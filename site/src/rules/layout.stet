// Says where everything on the board goes. Across the page that's a tick, and down it, a number of
// pixels from the top of the first row.
//
// An event falls from its row into the step that reads it, runs along above that step's line for as
// long as it waits, and then either lands on the line or ends in a cross.
import ./event { Drop, Event, EventId }
import ./marble_labels { half_width_of, label_of }
import ./marks
import ./run { Run }
import ./stays { Stay, TimerRun, stays_in, timers_in }
import ./trace

pub const color_count = 8

// No input has this color, which is for a timeout's first wait.
const silence_color = color_count

// These are in pixels, and the first three are from the top of a row.
const track_axis = 34
const step_axis = 48
const wait_top = 18
const bottom_margin = 36
const marble_pitch = 29
const wait_pitch = 18
const cross_pitch = 18
const cross_nudge = 10

const max_wait_levels = 6

pub data Marble { event: Event, label: Text, y: Int, color: Int, has_vanished: Bool }

// The way from an event to one that it caused. With no `effect`, it was dropped or is still
// waiting. `bypass` is the part that crosses other rows, which is drawn apart from the rest so that
// it doesn't seem to come from one of them.
pub data Wire { cause: EventId, effect: EventId?, path: Text, bypass: Text?, color: Int }

// It's drawn `nudge` pixels to the left of its tick.
pub data Cross { drop: Drop, nudge: Int, y: Int, color: Int }

// A timer, which was to fire at `due` and ran until `to`. It lights up along with its `owner`.
pub data Bar { owner: EventId?, from: Size, to: Size, due: Size, y: Int, color: Int }

pub data RowLayout {
  top: Int,
  height: Int,
  // This is the row's line.
  axis: Int,
  marbles: List<Marble>,
  wires: List<Wire> = [],
  crosses: List<Cross> = [],
  bars: List<Bar> = [],
}

// The timeline is never drawn narrower than this, so things that don't touch here never do.
pub fn least_width(length: Size) -> Int { max(720, length * 12) }

fn least_x(tick: Size, length: Size) -> Int { tick * least_width(length) / length }

pub fn lay_out(run: Run) -> List<RowLayout> {
  survivors = trace.survivors(run)
  var rows = List<RowLayout>(), placed = Map<EventId, Marble>(), top = 0
  for row in run.bench.row_numbers() {
    stays = stays_in(run, row)
    levels = wait_levels(stays, run.bench.length)
    waits_height = (levels.max() else 0) * wait_pitch
    axis = top + if run.bench.step(row) is none { track_axis } else { step_axis + waits_height }
    marbles = place_marbles(run, row, axis, placed, survivors)
    for marble in marbles { placed[marble.event.id] = marble }

    bottom = (marbles.map(marble => marble.y).max() else axis) + bottom_margin
    var layout = RowLayout { top, height: bottom - top, axis, marbles }
    timers = timers_in(run, row)
    layout.add_first_wait(timers)
    for at, stay in stays {
      (y, source) = (top + wait_top + levels[at] * wait_pitch, rows[stay.event.row])
      layout.add_wires(stay, y, source.top + source.height, placed)
      color = placed[stay.event].color
      layout.add_bar(stay, y, color, timers)
      if stay.drop is some(drop) {
        layout.crosses.push(Cross { drop, nudge: nudge_of(drop, run.bench.length), y, color })
      }
    }

    rows.push(layout)
    top = bottom
  }

  rows
}

// Marbles that would touch hang one below another, so those at one tick read downward in order.
fn place_marbles(
  run: Run,
  row: Size,
  axis: Int,
  placed: Map<EventId, Marble>,
  survivors: Set<EventId>,
) -> List<Marble> {
  var marbles = List<Marble>(), right_edges = List<Int>(), level = 0
  for event in run.events(row) {
    label = label_of(event.value)
    middle = least_x(event.id.tick, run.bench.length)
    half_width = half_width_of(label)
    level = if event.id.turn == 0 { 0 } else { level + 1 }
    while right_edges.get(level) is some(edge) and edge > middle - half_width { level += 1 }
    if level == right_edges.size { right_edges.push(0) }
    right_edges[level] = middle + half_width

    (y, color) = (axis + level * marble_pitch, color_of(run, event, placed))
    marbles.push(Marble { event, label, y, color, has_vanished: not survivors.has(event.id) })
  }

  marbles
}

// An event has the color of the cause whose value it carries, or else of its latest cause.
fn color_of(run: Run, event: Event, placed: Map<EventId, Marble>) -> Int {
  if marks.mark_of(run.bench, event.id) is some(mark) {
    return (mark.row * 5 + mark.index) % color_count
  }

  causes = event.causes.map(cause => placed[cause])
  main = causes.last_where(cause => cause.event.value == event.value)
    else causes.max_by(cause => cause.event.id.tick)
    else panic("an event has no cause")
  main.color
}

// Stays that overlap go on different levels, until the levels run out. Crosses that would touch
// always do, however many levels that takes.
fn wait_levels(stays: [Stay], length: Size) -> List<Int> {
  crosses =
    stays.map(stay => stay.drop.map(drop => least_x(drop.tick, length) - nudge_of(drop, length)))
  var levels = List<Int>()
  for at, stay in stays {
    levels.push(free_level(levels, 0, other => {
      overlap(stays[other], stay) or touch(crosses[other], crosses[at])
    }))
  }

  var folded = List<Int>()
  for at, level in levels {
    folded.push(
      free_level(folded, level % max_wait_levels, other => touch(crosses[other], crosses[at]))
    )
  }

  folded
}

// The first level, going down `from` one, on which none of the earlier stays is in the way.
fn free_level(earlier: [Int], from: Int, is_in_the_way: fn(Int) -> Bool) -> Int {
  var level = from
  while (any other in 0..earlier.size { earlier[other] == level and is_in_the_way(other) }) {
    level += 1
  }

  level
}

fn overlap(one: Stay, other: Stay) -> Bool {
  max(one.event.tick, other.event.tick) < min(one.until, other.until)
}

fn touch(one: Int?, other: Int?) -> Bool {
  one is some(x) and other is some(y) and (x - y).abs() < cross_pitch
}

// A cross at the end of a wait is nudged back along it, off the wire of the event that ended it,
// but not so far that it seems to be in the tick before.
fn nudge_of(drop: Drop, length: Size) -> Int {
  if drop.tick == drop.event.tick { 0 } else { min(cross_nudge, (least_x(1, length) - 1) / 2) }
}

// `exit` is the bottom of the row that the event came from.
fn RowLayout.add_wires(edit self, stay: Stay, y: Int, exit: Int, placed: Map<EventId, Marble>) {
  (cause, color) = (stay.event, placed[stay.event].color)
  bypass: Text? = if exit < @top { "M{cause.tick} {exit}V{@top}" } else { none }
  gap = if bypass is none { "" } else { "V{exit}M{cause.tick} {@top}" }
  fall = "M{cause.tick} {placed[cause].y}{gap}V{y}"
  for effect in stay.effects {
    path = "{fall}H{effect.tick}V{placed[effect].y}"
    @wires.push(Wire { cause, effect, path, bypass, color })
  }

  if stay.effects.is_empty() {
    @wires.push(Wire { cause, effect: none, path: "{fall}H{stay.until}", bypass, color })
  }
}

fn RowLayout.add_bar(edit self, stay: Stay, y: Int, color: Int, timers: [TimerRun]) {
  ran = timers.first_where(it => it.timer.owner == stay.event) else return
  (from, due) = (ran.timer.start, ran.timer.due)
  @bars.push(Bar { owner: stay.event, from, to: ran.until, due, y, color })
}

// A timeout's first wait is over by the time that any event comes, so it has the top level to
// itself.
fn RowLayout.add_first_wait(edit self, timers: [TimerRun]) {
  ran = timers.first_where(it => it.timer.owner is none) else return
  (from, due, y) = (ran.timer.start, ran.timer.due, @top + wait_top)
  @bars.push(Bar { owner: none, from, to: ran.until, due, y, color: silence_color })
}
