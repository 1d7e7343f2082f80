// Nothing on the board is hidden by anything else.
import test_tabs { BrowserTab, css, wait }
import ./helpers { open_recipe }

with test_tabs

fn open_wide(recipe: Str) -> BrowserTab {
  tab = open_recipe(recipe)
  tab.resize(1400, 900)
  tab
}

fn expect_crosses_apart(tab: BrowserTab, count: Int) {
  crosses = tab.bounding_boxes(css(".lanes .cross"))
  expect crosses.size == count
  for at, cross in crosses { expect not crosses[..at].any(other => other.overlaps(cross)) }
}

// Pointing at the middle of the cross fails if something else is there.
fn selected_by(tab: BrowserTab, cross: Str) -> Text {
  tab.point_at(cross, 8.5, 8.5)
  tab.pointer_down()
  tab.pointer_up()
  tab.texts(css(".fate h2"))[0]
}

test "crosses in neighboring ticks can be told apart, and each selects its own event" {
  tab = open_wide("length 80\nkeys: a@10 b@10 c@11\nquiet = debounce(keys, 3)")
  expect_crosses_apart(tab, 2)
  expect selected_by(tab, "a dropped by quiet at tick 10") == "a in keys at tick 10"
  expect selected_by(tab, "b dropped by quiet at tick 11") == "b in keys at tick 10"
}

test "nine drops in one tick have a cross each" {
  events = "s@1 e@2 a@3 r@4 c@5 h@6 i@7 n@8 g@9"
  tab = open_wide("length 30\nkeys: {events}\nother: |@12\nboth = zip(keys, other)")
  expect_crosses_apart(tab, 9)
  for event in events.words() {
    expect selected_by(tab, "{event[..1]} dropped by both at tick 12")
      == event.replace("@", " in keys at tick ")
  }
}

test "a cross's tooltip doesn't keep a click from the crosses that it's over" {
  tab = open_wide("keys: a@1 b@1 c@1 d@1 e@1\nonce = limit(keys, 1)")
  for value in ["c", "d", "e"] {
    tab.hover("b dropped by once at tick 1")
    wait(2s)
    expect tab.is_visible("once dropped “b”")
    expect selected_by(tab, "{value} dropped by once at tick 1") == "{value} in keys at tick 1"
  }
}

// Whether every event is clear of the columns on each side, with the timeline scrolled to its
// start.
fn are_labels_whole(tab: BrowserTab) -> Bool {
  (head, tail) = (tab.bounding_box(css("#lane-0 .head")), tab.bounding_box(css("#lane-0 .tail")))
  tab.bounding_boxes(css(".lane .marble"))
    .all(box => box.x >= head.x + head.width and box.x + box.width <= tail.x)
}

test "the longest value shows whole at either end of the timeline" {
  tab = open_recipe("keys: ArrowUpRight@0 ArrowUpRight@40")
  expect tab.count(css(".lane .marble")) == 2 and are_labels_whole(tab)
}

test "“timeout” shows whole on the last tick, where a log leaves it" {
  tab = open_recipe("length 10\nkeys: a@4\nguard = timeout(keys, 6)")
  expect tab.is_visible("timeout in guard at tick 10") and are_labels_whole(tab)
}

test "a batch shows whole on the last tick, where a log leaves it" {
  tab = open_wide("tick 100ms\nlength 10\nkeys: z@1\nwords = batch(keys, 300ms)")
  tab.click("Paste a log")
  tab.paste(
    css("dialog textarea"),
    "0 keys s\n200 keys e\n400 keys a\n600 keys r\n800 keys c\n1000 keys h",
  )
  tab.click(css("dialog .primary"))
  expect tab.attribute("Playhead", "max") == "13"
  expect tab.is_visible("[s,e,a,r,c,h] in words at tick 13") and are_labels_whole(tab)
}

test "a pair shows whole on the first tick" {
  tab = open_wide("length 20\none: Backspace@0\ntwo: Enter@0\nboth = zip(one, two)")
  expect tab.texts(css("#lane-2 .marble")) == ["Backsp…e+Enter"] and are_labels_whole(tab)
}

test "wide characters show whole at either end, and beside each other" {
  value = "😀".repeat(12)
  step = each("", "both = combine(one, two)")
  tab = open_wide("length 20\none: {value}@0 {value}@3 {value}@20\ntwo: {value}@0\n{step}")
  marbles = tab.bounding_boxes(css("#lane-0 .marble"))
  expect are_labels_whole(tab) and not marbles[0].overlaps(marbles[1])
}
