// The tick that's being looked at.
import ../rules/millis { TickLength }
import ../rules/moment
import ./document
import ./editor

const tick_time = 200ms

var position: Size = 0
pub var is_playing = false

// A take runs in real time, from when it began, if the bench has a tick length.
var take_began = Clock.monotonic()

live real_tick: TickLength? = if editor.recording is none {
  none
} else {
  document.bench.tick_length
}

// The timeline may have been made shorter since the playhead was moved.
pub live tick: Size = min(@position, document.bench.length)

live busy_ticks = moment.busy_ticks(document.played)
pub live previous_busy = @busy_ticks.last_where(busy => busy < @tick)
pub live next_busy = @busy_ticks.first_where(busy => busy > @tick)

pub fn go_to(wanted: Int) {
  @is_playing = false
  @position = wanted.clamp(0, document.bench.length)
}

pub fn toggle_playing() {
  if not @is_playing and @tick == document.bench.length { @position = 0 }
  @is_playing = not @is_playing
}

pub fn begin_take() {
  (@position, @is_playing, @take_began) = (0, true, Clock.monotonic())
}

task play {
  run while @is_playing
  restart on @real_tick, @take_began

  while @tick < document.bench.length {
    if @real_tick is some(size) {
      // Going by the clock, a timer that's late can't slow the take down.
      await sleep(Duration.from_ms(size - take_time() % size))
      @position = take_time() / size
    } else {
      await sleep(tick_time)
      @position = @tick + 1
    }
  }

  @is_playing = false
}

fn take_time() -> Int { (Clock.monotonic() - @take_began).ms() }
