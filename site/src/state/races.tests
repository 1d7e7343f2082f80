// Tabs that save in the same moment. None of them sees what the others write, so each is given a
// browser of its own with a copy of the storage, and what they wrote is then put together.
import test_tabs { BrowserTab, css, open_blank_tab }
import ../views/helpers { row_of }

with test_tabs

fn link_to(event: Str) -> Text { "/?bench={"length 30\nkeys: {event}".percent_encode()}" }

// The event of the bench that a reload opens, and then that of each other one.
fn kept(tab: BrowserTab) -> List<Text> {
  tab.visit("/")
  tab.click("Examples")
  others = tab.texts(css(".benches small")).map(events => Text(events.trim()))
  tab.press("escape")
  [row_of(tab, "keys")] + others
}

fn contents(tab: BrowserTab) -> Map<Text, Text?> {
  Map.of(tab.stored_keys(:local), key => (key, tab.stored(:local, key)))
}

type Deed = open_x | open_y | open_z | move_event | delete_bench

table linked(deed: Deed) -> Str? {
  :open_x => "x@7"
  :open_y => "y@8"
  :open_z => "z@9"
  else    => none
}

fn carry_out(tab: BrowserTab, deed: Deed) {
  tab.visit(if linked(deed) is some(event) { link_to(event) } else { "/" })
  if deed == :move_event { tab.press_in("d in keys at tick 4", "right") }
  if deed == :delete_bench {
    tab.click("Examples")
    tab.click(css(".benches .delete:nth-of-type(2)"))
  }
}

// The writes reach `home` in the order of the deeds.
fn at_once(home: BrowserTab, deeds: [Deed]) {
  before = contents(home)
  for number, deed in deeds {
    tab = open_blank_tab(browser: "racer {number}")
    for key, value in before { tab.store(:local, key, value) }
    carry_out(tab, deed)
    after = contents(tab)
    for key in before.keys() + after.keys() {
      if after.get(key) != before.get(key) { home.store(:local, key, after.get(key) else none) }
    }

    tab.close()
  }
}

test "whatever else is saved in the same moment, a link keeps its bench and loses no other" (
  deeds: [Deed; 3],
) {
  set_time_limit(2m)
  home = open_blank_tab()
  recipes = ["c@3", "b@2", "a@1"].map(event => "\"length 30\\nkeys: {event}\"")
  home.store(:local, "benches", "\{\"recipes\": [{recipes.join(",")}]\}")
  home.visit(link_to("d@4"))
  at_once(home, deeds)

  (found, links) = (kept(home), Set.of(deeds.filter_map(deed => linked(deed).map(it => Text(it)))))
  for event in links { expect found.count(other => other == event) == 1 }

  // Of an edit and a deletion that are saved together, only the later is sure to stand.
  expected: List<Text> = match deeds.last_where(deed => linked(deed) is none) {
    some(:move_event) => ["d@5", "c@3", "b@2", "a@1"]
    some(:delete_bench) => ["d@4", "b@2", "a@1"]
    else => ["d@4", "c@3", "b@2", "a@1"]
  }

  expect found.filter(event => not links.has(event)) == expected
}
