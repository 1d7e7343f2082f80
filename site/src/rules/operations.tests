// Compares every operation with a plain model. The model has no ticks to step through and no
// timers: it sees a whole stream at once, and says what comes of it.
import ./helpers { Sketch }
import ./run { Run }

data Item { tick: Int, value: Text }
data Stream { items: List<Item>, end: Int? }

fn stream_of(run: Run, row: Size) -> Stream {
  items = run.events(row).map(event => Item { tick: event.id.tick, value: event.value })
  Stream { items, end: run.lanes[row][run.bench.length].ending.map(ending => Int(ending.tick)) }
}

// Splits the items wherever there's a gap of at least `quiet` ticks.
fn bursts(items: [Item], quiet: Int) -> List<List<Item>> {
  var found = List<List<Item>>()
  for at, item in items {
    if at == 0 or item.tick - items[at - 1].tick >= quiet { found.push([]) }
    found[found.size - 1].push(item)
  }

  found
}

fn timed(step: Step, items: [Item]) -> List<Item> {
  wait = step.amount
  var out = List<Item>(), free_at = 0
  match step.operation {
    :delay => out = items.map(item => Item { ..item, tick: item.tick + wait })
    :debounce | :batch => for burst in bursts(items, wait) {
      last = burst[burst.size - 1]
      whole = "[{burst.map(item => item.value).join(",")}]"
      out.push(Item {
        tick: last.tick + wait,
        value: if step.operation == :batch { whole } else { last.value },
      })
    }
    else => for at, item in items {
      if item.tick >= free_at {
        out.push(item)
        free_at = item.tick + wait
      } else if step.operation == :throttle_last and (items.get(at + 1)?.tick else 999) >= free_at {
        out.push(Item { ..item, tick: free_at })
        free_at += wait
      }
    }
  }

  out
}

fn replies(step: Step, items: [Item]) -> List<Item> {
  var out = List<Item>(), free_at = 0, started = 0
  for at, item in items {
    if step.operation == :exhaust and item.tick < free_at { continue }
    start = if step.operation == :queue { max(item.tick, free_at) } else { item.tick }
    free_at = start + [step.amount, step.other_amount else step.amount][started % 2]
    started += 1
    if step.operation == :switch and (items.get(at + 1)?.tick else 999) < free_at { continue }
    out.push(Item { ..item, tick: free_at })
  }

  out.sorted_by(item => item.tick)
}

fn pair(first: Item, second: Item) -> Item {
  Item { tick: max(first.tick, second.tick), value: "{first.value}+{second.value}" }
}

fn later(one: Int?, other: Int?) -> Int? { max(try one, try other) }

fn sooner(one: Int?, other: Int?) -> Int? { [one, other].filter_map(tick => tick).min() }

fn zipped(first: Stream, second: Stream) -> Stream {
  count = min(first.items.size, second.items.size)
  items = List.filled_by(count, at => pair(first.items[at], second.items[at]))
  spent = [first, second].filter(side => side.items.size == count).filter_map(side => side.end)
  Stream { items, end: later(spent.min(), items.last()?.tick else 0) }
}

fn sampled(first: Stream, second: Stream) -> Stream {
  var items = List<Item>(), since = -1
  for signal in second.items.filter(signal => signal.tick <= (first.end else 999)) {
    if first.items.last_where(item => since < item.tick <= signal.tick) is some(item) {
      items.push(Item { ..item, tick: signal.tick })
    }

    since = signal.tick
  }

  Stream { items, end: first.end }
}

fn combined(first: Stream, second: Stream) -> List<Item> {
  by_first = first.items.filter_map(item => {
    second.items.last_where(other => other.tick < item.tick).map(other => pair(item, other))
  })

  by_second = second.items.filter_map(item => {
    first.items.last_where(other => other.tick <= item.tick).map(other => pair(other, item))
  })

  by_first + by_second
}

fn model(step: Step, first: Stream, second: Stream) -> Stream {
  match step.operation {
    :distinct => {
      var items = List<Item>()
      for item in first.items {
        if items.last()?.value != item.value { items.push(item) }
      }

      Stream { items, end: first.end }
    }
    :limit => Stream {
      items: first.items[..min(first.items.size, step.amount)],
      end: first.items.get(step.amount - 1)?.tick else first.end,
    }
    :merge | :combine => {
      items = if step.operation == :merge {
        first.items + second.items
      } else {
        combined(first, second)
      }

      Stream { items: items.sorted_by(item => item.tick), end: later(first.end, second.end) }
    }
    :zip => zipped(first, second)
    :sample => sampled(first, second)
    :until => {
      end = sooner(first.end, second.items.first()?.tick)
      Stream { items: first.items.filter(item => item.tick <= (end else 999)), end }
    }
    else => {
      is_request = step.operation.family == :requests
      items = if is_request { replies(step, first.items) } else { timed(step, first.items) }
      Stream { items, end: later(first.end, items.last()?.tick else 0) }
    }
  }
}

test "every step sends what the model says, and finishes when it says" (sketch: Sketch) {
  run = Run(sketch.bench())
  length = run.bench.length
  for row in run.bench.row_numbers() {
    step = run.bench.step(row) else continue
    whole = model(step, stream_of(run, step.first), stream_of(run, step.second else step.first))
    expect stream_of(run, row) == Stream {
      items: whole.items.filter(item => item.tick <= length),
      end: if (whole.end else 999) <= length { whole.end } else { none },
    }
  }
}
