// The operations that can be stacked under the tracks, and their settings.
import ./millis { TickLength, max_tick_length }

pub const max_amount = 30

// A setting on a bench.
pub type Amount = Int where 1 <= it <= max_amount

// A setting as it's played, which at the exact times is in ticks of 1 ms.
pub type FineAmount = Int where 1 <= it <= max_amount * max_tick_length

// The setting that lasts just this many milliseconds, if there is one.
pub fn whole_ticks(time: Size, tick_length: TickLength) -> Amount? {
  if time % tick_length == 0 { Amount.of(time / tick_length) } else { none }
}

pub type Family = timing | requests | filtering | combining

// What an operation's amounts stand for. Requests can take two lengths of time by turns, so that a
// quick reply can overtake a slow one.
pub type Setting = nothing | ticks | count | latencies

pub table Operation | family: Family | setting: Setting | label: Str {
  debounce          | :timing        | :ticks           | "Wait for quiet"
  throttle          | :timing        | :ticks           | "Limit the rate"
  throttle_last     | :timing        | :ticks           | "Limit, but keep the last"
  delay             | :timing        | :ticks           | "Delay"
  batch             | :timing        | :ticks           | "Collect until quiet"
  timeout           | :timing        | :ticks           | "Give up after a silence"
  switch            | :requests      | :latencies       | "Abandon the earlier request"
  exhaust           | :requests      | :latencies       | "Ignore while busy"
  queue             | :requests      | :latencies       | "Queue the requests"
  overlap           | :requests      | :latencies       | "Let requests overlap"
  distinct          | :filtering     | :nothing         | "Skip repeats"
  limit             | :filtering     | :count           | "Take the first few"
  merge             | :combining     | :nothing         | "Merge"
  combine           | :combining     | :nothing         | "Combine the latest"
  zip               | :combining     | :nothing         | "Pair in order"
  sample            | :combining     | :nothing         | "Sample on a signal"
  until             | :combining     | :nothing         | "Stop on a signal"
}

pub fn Operation.is_timed(self) -> Bool { @setting is :ticks | :latencies }

pub fn Operation.reads_two(self) -> Bool { @family == :combining }

// `first` and `second` are the rows that the step reads.
pub data Step {
  operation: Operation,
  first: Size,
  second: Size? = none,
  amount: FineAmount = 4,
  // Every other request takes this long, if it's given.
  other_amount: FineAmount? = none,
}

pub fn Step.reads(self, row: Size) -> Bool { @first == row or @second == row }

pub fn Step.sources(self) -> List<Size> { [@first, @second].filter_map(source => source) }
