// Ticks as milliseconds. A time is a whole number of those from the start of the timeline.

pub const max_tick_length = 1000

// How many milliseconds a tick stands for.
pub type TickLength = Int where 1 <= it <= max_tick_length

pub const tick_length_rule = "A tick is 1 to {max_tick_length} whole milliseconds."

pub fn read_tick_length(text: Str) -> TickLength? { TickLength.of(try text.trim().to_int()) }

// What follows a number of ticks in a sentence, such as " (300 ms)", if there's a tick length.
pub fn aside(ticks: Size, tick_length: TickLength?) -> Text {
  if tick_length is some(size) { " ({ticks * size} ms)" } else { "" }
}

pub fn nearest_tick(time: Size, tick_length: TickLength) -> Size {
  claim sits_on(time, result, tick_length)

  time / tick_length + Int(2 * (time % tick_length) >= tick_length)
}

// A time sits on the tick that's within half a tick of it, and halves go up.
pub spec fn sits_on(time: Int, tick: Int, tick_length: Int) -> Bool {
  -tick_length <= 2 * (time - tick * tick_length) < tick_length
}

expect [0, 24, 25, 74, 75].map(time => nearest_tick(time, 50)) == [0, 0, 1, 1, 2]
expect [1, 2, 4, 5].map(time => nearest_tick(time, 3)) == [0, 1, 1, 2]
