// The tick that's being looked at.
import ../rules/moment
import ./document

const tick_time = 200ms

var position: Size = 0
pub var is_playing = false

// The timeline may have been made shorter since the playhead was moved.
pub live tick: Size = min(@position, document.bench.length)

live busy_ticks = moment.busy_ticks(document.played)
pub live previous_busy = @busy_ticks.last_where(busy => busy < @tick)
pub live next_busy = @busy_ticks.first_where(busy => busy > @tick)

pub fn go_to(wanted: Int) {
  @is_playing = false
  @position = wanted.clamp(0, document.bench.length)
}

pub fn toggle_playing() {
  if not @is_playing and @tick == document.bench.length { @position = 0 }
  @is_playing = not @is_playing
}

task play {
  run while @is_playing

  while @tick < document.bench.length {
    await sleep(tick_time)
    @position = @tick + 1
  }

  @is_playing = false
}
