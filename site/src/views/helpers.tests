// Steps and questions that the page tests share.
import test_tabs { BrowserTab, css, open_tab }

// The events on the board in one row, as "cat@5 dog@9". They're read from what each is called.
pub fn row_of(tab: BrowserTab, name: Str) -> Text {
  var found = List<Text>()
  for control in tab.screen().split('[') {
    (value, rest) = control.cut_text(" in {name} at tick ")
    tick = rest else continue
    if not control.contains("]") or value.contains("]") { continue }
    found.push("{value}@{tick[..tick.bytes.find_where(byte => not byte.is_digit()) else 0]}")
  }

  found.join(" ")
}

const first_pad = ".lane:nth-child(2) .pad"

// Points at a tick of the first track, on a timeline that's 40 ticks long.
pub fn point_at_tick(tab: BrowserTab, tick: Int) {
  width = tab.bounding_box(css(first_pad)).width
  tab.point_at(css(first_pad), width * F64(tick) / 40.0, 8.0)
}

pub fn click_at_tick(tab: BrowserTab, tick: Int) {
  point_at_tick(tab, tick)
  tab.pointer_down()
  tab.pointer_up()
}

// Drags something along the first track, and doesn't let go.
pub fn drag_through(tab: BrowserTab, target: Str, ticks: [Int]) {
  tab.hover(target)
  tab.pointer_down()
  for tick in ticks { point_at_tick(tab, tick) }
}

pub fn open_bench(tab: BrowserTab, title: Str) {
  tab.click("Examples")
  tab.click(css("[role=menuitem] > span", text: title))
}

pub fn link_to(recipe: Str) -> Text { "/?bench={recipe.percent_encode()}" }

pub fn open_recipe(recipe: Str) -> BrowserTab { open_tab(link_to(recipe)) }

// Copies the link to the open bench, and opens that in another browser.
pub fn send_to_a_friend(tab: BrowserTab) -> BrowserTab {
  tab.click("Export")
  tab.click("Copy a link to this bench")
  tab.click("Close")
  open_tab("/?{(tab.copied() else "").cut('?').1 else ""}", browser: "friend")
}

// What Export copies from the tab with this label.
pub fn exported(tab: BrowserTab, format: Str = "Plain text") -> Text {
  tab.click("Export")
  tab.click(format)
  tab.click("Copy")
  tab.click("Close")
  tab.copied() else ""
}

// The open bench, as Edit as text would show it.
pub fn recipe_of(tab: BrowserTab) -> Text { exported(tab, format: "Recipe") }

pub fn set_tick_length(tab: BrowserTab, text: Str) {
  tab.click("Details")
  tab.type("Tick length in ms", text)
  tab.press("enter")
  tab.click("Details")
}

// One of "Your other benches".
pub data Listed { title: Text, events: Text }

pub fn other_benches(tab: BrowserTab) -> List<Listed> {
  tab.click("Examples")
  (titles, events) =
    (tab.texts(css(".benches [role=group] span")), tab.texts(css(".benches small")))
  tab.press("escape")
  List.filled_by(titles.size, at => Listed { title: titles[at], events: events[at].trim() })
}

// Opens the latest of "Your other benches".
pub fn open_own_bench(tab: BrowserTab) {
  tab.click("Examples")
  tab.click(css("[role=group] > [role=menuitem]:first-of-type"))
}

// Deletes the latest of "Your other benches".
pub fn delete_latest(tab: BrowserTab) {
  tab.click("Examples")
  tab.click(css(".benches .delete:nth-of-type(2)"))
}
