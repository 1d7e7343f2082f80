// The benches that come with the page. Each shows one reason for an event to go missing.
import ./bench { Bench }
import ./marks { MarkId }
import ./recipe

// An example opens with its most telling event selected, and the playhead at its most telling tick.
pub data Example { recipe: Text, focus: MarkId, tick: Size }

pub const blank = """
  # A new bench
  length 40
  input:
  """

pub const all: List<Example> = [
  Example {
    focus: MarkId { row: 0, index: 2 },
    tick: 11,
    recipe: """
      # Where did my keystroke go?
      > A search box gets seven keystrokes and shows two results. Each of its three steps drops something.
      length 40
      keys: c@1 ca@3 cat@5 cats@11 catsu@21 cats@23 dog@29 |@35
      quiet = debounce(keys, 3)
      changed = distinct(quiet)
      results = switch(changed, 7)
      """,
  },
  Example {
    focus: MarkId { row: 0, index: 5 },
    tick: 13,
    recipe: """
      # Debounce or throttle?
      > Three ways to calm the same scrolling. Only the plain throttle can lose the final position.
      length 40
      scroll: 1@1 2@3 3@5 4@8 5@10 6@12 7@24 8@26 9@28
      settled = debounce(scroll, 5)
      steady = throttle(scroll, 6)
      complete = throttle_last(scroll, 6)
      """,
  },
  Example {
    focus: MarkId { row: 0, index: 0 },
    tick: 8,
    recipe: """
      # Replies out of order
      > The first request is slow, so its stale reply lands last, unless it's abandoned or the second one queues.
      length 40
      page: old@2 new@6 old@22 new@27
      racing = overlap(page, 11, 3)
      newest = switch(page, 11, 3)
      in_turn = queue(page, 11, 3)
      """,
  },
  Example {
    focus: MarkId { row: 0, index: 2 },
    tick: 12,
    recipe: """
      # An impatient shopper
      > Ignoring clicks while a payment is under way still charges twice. Taking only the first click doesn't.
      length 40
      clicks: pay@3 pay@7 pay@11 pay@15 pay@20
      guarded = exhaust(clicks, 10)
      first = limit(clicks, 1)
      once = delay(first, 10)
      """,
  },
  Example {
    focus: MarkId { row: 0, index: 2 },
    tick: 14,
    recipe: """
      # Single, double or triple click?
      > Clicks are collected until the button goes quiet. Slide one, and see where its group splits.
      length 40
      clicks: a@2 b@11 c@13 d@23 e@25 f@28
      gestures = batch(clicks, 4)
      """,
  },
  Example {
    focus: MarkId { row: 0, index: 0 },
    tick: 16,
    recipe: """
      # Latest, or in pairs?
      > Combining forgets a size that never met a color. Pairing keeps every one waiting for its partner.
      length 40
      size: S@2 M@6 L@15 XL@25
      color: red@10 blue@20 |@33
      preview = combine(size, color)
      orders = zip(size, color)
      """,
  },
  Example {
    focus: MarkId { row: 0, index: 1 },
    tick: 20,
    recipe: """
      # A photo finish
      > A save and a close land on the same tick, and the order within a tick decides which one wins.
      length 40
      edits: a@4 b@15 c@27
      close: x@20
      saves = debounce(edits, 5)
      stored = until(saves, close)
      """,
  },
]

pub fn Example.bench(self) -> Bench {
  recipe.try_read(@recipe) else panic("an example can't be read")
}
