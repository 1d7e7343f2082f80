// Says where everything on the board goes. Across the page that's a tick, and down it, a number of
// pixels from the top of the first row.
//
// An event falls from its row into the step that reads it, runs along above that step's line for as
// long as it waits, and then either lands on the line or ends in a cross.
import ./event { Drop, Event, EventId }
import ./marble_labels { half_width_of, label_of }
import ./marks
import ./run { Run }
import ./stays { Stay, TimerRun, stays_in, timers_in }
import ./trace

pub const color_count = 8

// No input has this color, which is for a timeout's first wait.
const silence_color = color_count

// Each track starts this many colors on from the one above. It has no factor in common with
// `color_count`, so eight tracks in a row all start with different colors.
const track_color_shift = 5

// These are in pixels. The first two are from the top of a row, and a step's line is `wait_gap`
// below its lowest wait.
const track_axis = 34
const wait_top = 18
const wait_gap = 30
const bottom_margin = 36
const marble_pitch = 29
const cross_nudge = 10

// This is the size of `.cross` in board.css. Both pitches have to exceed it, or one cross could
// cover another: `wait_pitch` on the next level down, and `cross_pitch` on the same level.
const cross_size = 17
const wait_pitch = cross_size + 1
const cross_pitch = cross_size + 1

const max_wait_levels = 6

pub data Marble { event: Event, label: Text, y: Int, color: Int, has_vanished: Bool }

// The way from an event to one that it caused. With no `effect`, it was dropped or is still
// waiting. `bypass` is the part that crosses other rows, which is drawn apart from the rest so that
// it doesn't seem to come from one of them.
pub data Wire { cause: EventId, effect: EventId?, path: Text, bypass: Text?, color: Int }

// It's drawn `nudge` pixels to the left of its tick.
pub data Cross { drop: Drop, nudge: Int, y: Int, color: Int }

// A timer, which was to fire at `due` and ran until `to`. It lights up along with its `owner`.
pub data Bar { owner: EventId?, from: Size, to: Size, due: Size, y: Int, color: Int }

pub data RowLayout {
  top: Int,
  height: Int,
  // This is the row's line.
  axis: Int,
  marbles: List<Marble>,
  wires: List<Wire>,
  crosses: List<Cross>,
  bars: List<Bar>,
}

fn RowLayout.bottom(self) -> Int { @top + @height }

// Where an event runs along during its stay in a step.
data Wait { stay: Stay, y: Int, color: Int }

// The marbles of the rows that have been laid out so far.
type Placed = Map<EventId, Marble>

// The timeline is never drawn narrower than this, so things that don't touch here never do.
pub fn least_width(length: Size) -> Int { max(720, length * 12) }

fn least_x(tick: Size, length: Size) -> Int { tick * least_width(length) / length }

// The rows go from the top down, since each one's wires and colors come from those above it.
pub fn lay_out(run: Run) -> List<RowLayout> {
  survivors = trace.survivors(run)
  var rows = List<RowLayout>(), placed = Placed()
  for row in run.bench.row_numbers() {
    top = rows.last()?.bottom() else 0
    waits = place_waits(run, row, top, placed)
    axis = if run.bench.step(row) is none { top + track_axis } else { axis_below(waits, top) }
    marbles = place_marbles(run, row, axis, placed, survivors)
    for marble in marbles { placed[marble.event.id] = marble }

    rows.push(RowLayout {
      top,
      height: bottom_below(marbles, axis) - top,
      axis,
      marbles,
      wires: waits.flat_map(
        wait => wires_of(wait, rows[wait.stay.event.row].bottom(), top, placed)
      ),
      crosses: waits.filter_map(wait => cross_of(wait, run.bench.length)),
      bars: bars_of(timers_in(run, row), waits, top),
    })
  }

  rows
}

fn axis_below(waits: [Wait], top: Int) -> Int {
  (waits.map(wait => wait.y).max() else (top + wait_top)) + wait_gap
}

fn bottom_below(marbles: [Marble], axis: Int) -> Int {
  (marbles.map(marble => marble.y).max() else axis) + bottom_margin
}

// Marbles that would touch hang one below another, so those at one tick read downward in order.
fn place_marbles(
  run: Run,
  row: Size,
  axis: Int,
  placed: Placed,
  survivors: Set<EventId>,
) -> List<Marble> {
  var marbles = List<Marble>(), right_edges = List<Int>(), level = 0
  for event in run.events(row) {
    label = label_of(event.value)
    middle = least_x(event.id.tick, run.bench.length)
    half_width = half_width_of(label)
    level = if event.id.turn == 0 { 0 } else { level + 1 }
    while right_edges.get(level) is some(edge) and edge > middle - half_width { level += 1 }
    if level == right_edges.size { right_edges.push(0) }
    right_edges[level] = middle + half_width

    (y, color) = (axis + level * marble_pitch, color_of(run, event, placed))
    marbles.push(Marble { event, label, y, color, has_vanished: not survivors.has(event.id) })
  }

  marbles
}

// An event has the color of the cause whose value it carries, or else of its latest cause.
fn color_of(run: Run, event: Event, placed: Placed) -> Int {
  if marks.mark_of(run.bench, event.id) is some(mark) {
    return (mark.row * track_color_shift + mark.index) % color_count
  }

  causes = event.causes.map(cause => placed[cause])
  main = causes.last_where(cause => cause.event.value == event.value)
    else causes.max_by(cause => cause.event.id.tick)
    else panic("an event has no cause")
  main.color
}

// These are in the order that the events arrived, and a track has none.
fn place_waits(run: Run, row: Size, top: Int, placed: Placed) -> List<Wait> {
  stays = stays_in(run, row)
  crosses = stays.map(stay => stay.drop.map(drop => cross_x(drop, run.bench.length)))
  levels = wrapped_levels(separate_levels(stays, crosses), crosses)
  List.filled_by(stays.size, at => Wait {
    stay: stays[at],
    y: top + wait_top + levels[at] * wait_pitch,
    color: placed[stays[at].event].color,
  })
}

// Puts stays on different levels if they overlap, or their crosses would touch. `crosses` has how
// far across each stay's cross is, if it has one.
fn separate_levels(stays: [Stay], crosses: [Int?]) -> List<Int> {
  var levels = List<Int>()
  for at, stay in stays {
    levels.push(free_level(levels, 0, other => {
      overlap(stays[other], stay) or touch(crosses[other], crosses[at])
    }))
  }

  levels
}

// A long queue would make its row very tall, so the levels start again from the top once they run
// out. Waits can then overlap, but a cross has to be clickable, and goes down as far as that takes.
fn wrapped_levels(separate: [Int], crosses: [Int?]) -> List<Int> {
  var levels = List<Int>()
  for at, level in separate {
    levels.push(
      free_level(levels, level % max_wait_levels, other => touch(crosses[other], crosses[at]))
    )
  }

  levels
}

// The first level, going down `from` one, on which none of the earlier stays is in the way.
fn free_level(earlier: [Int], from: Int, is_in_the_way: fn(Int) -> Bool) -> Int {
  var level = from
  while (any other in 0..earlier.size { earlier[other] == level and is_in_the_way(other) }) {
    level += 1
  }

  level
}

fn overlap(one: Stay, other: Stay) -> Bool {
  max(one.event.tick, other.event.tick) < min(one.until, other.until)
}

fn touch(one: Int?, other: Int?) -> Bool {
  one is some(x) and other is some(y) and (x - y).abs() < cross_pitch
}

fn cross_of(wait: Wait, length: Size) -> Cross? {
  drop = try wait.stay.drop
  Cross { drop, nudge: nudge_of(drop, length), y: wait.y, color: wait.color }
}

fn cross_x(drop: Drop, length: Size) -> Int { least_x(drop.tick, length) - nudge_of(drop, length) }

// A cross at the end of a wait is nudged back along it, off the wire of the event that ended it,
// but not so far that it seems to be in the tick before.
fn nudge_of(drop: Drop, length: Size) -> Int {
  if drop.tick == drop.event.tick { 0 } else { min(cross_nudge, (least_x(1, length) - 1) / 2) }
}

// `exit` is the bottom of the row that the event came from, and `top` is that of the step's row.
fn wires_of(wait: Wait, exit: Int, top: Int, placed: Placed) -> List<Wire> {
  (stay, cause, color) = (wait.stay, wait.stay.event, wait.color)
  bypass: Text? = if exit < top { "M{cause.tick} {exit}V{top}" } else { none }
  gap = if bypass is none { "" } else { "V{exit}M{cause.tick} {top}" }
  fall = "M{cause.tick} {placed[cause].y}{gap}V{wait.y}"
  if stay.effects.is_empty() {
    return [Wire { cause, effect: none, path: "{fall}H{stay.until}", bypass, color }]
  }

  stay.effects.map(effect => {
    Wire { cause, effect, path: "{fall}H{effect.tick}V{placed[effect].y}", bypass, color }
  })
}

// A timer runs along its owner's wait. A timeout's first one has no owner, and is over by the time
// that any event comes, so it has the top level to itself.
fn bars_of(timers: [TimerRun], waits: [Wait], top: Int) -> List<Bar> {
  first = bar_of(timers, none, top + wait_top, silence_color)
  owned = waits.map(wait => bar_of(timers, wait.stay.event, wait.y, wait.color))
  ([first] + owned).filter_map(bar => bar)
}

fn bar_of(timers: [TimerRun], owner: EventId?, y: Int, color: Int) -> Bar? {
  ran = try timers.first_where(it => it.timer.owner == owner)
  Bar { owner, from: ran.timer.start, to: ran.until, due: ran.timer.due, y, color }
}
