// Tabs that save in the same moment. None of them sees what the others write, so each is given a
// browser of its own with a copy of the storage, and what they wrote is then put together.
import test_tabs { BrowserTab, css, open_blank_tab, open_tab, wait }
import ../views/helpers { delete_latest, link_to, other_benches, row_of }

with test_tabs

// Each bench here is known by its one event.
fn link_with(event: Str) -> Text { link_to("length 30\nkeys: {event}") }

// The event of the bench that a reload opens, and then that of each other one.
fn kept(tab: BrowserTab) -> List<Text> {
  tab.visit("/")
  [row_of(tab, "keys")] + other_benches(tab).map(bench => bench.events)
}

fn contents(tab: BrowserTab) -> Map<Text, Text?> {
  Map.of(tab.stored_keys(:local), key => (key, tab.stored(:local, key)))
}

type Deed = open_x | open_y | open_z | move_event | delete_bench

table linked(deed: Deed) -> Str? {
  :open_x => "x@7"
  :open_y => "y@8"
  :open_z => "z@9"
  else    => none
}

fn carry_out(tab: BrowserTab, deed: Deed) {
  tab.visit(if linked(deed) is some(event) { link_with(event) } else { "/" })
  if deed == :move_event { tab.press_in("d in keys at tick 4", "right") }
  if deed == :delete_bench { delete_latest(tab) }
}

// The writes reach `home` in the order of the deeds.
fn at_once(home: BrowserTab, deeds: [Deed]) {
  before = contents(home)
  for number, deed in deeds {
    tab = open_blank_tab(browser: "racer {number}")
    for key, value in before { tab.store(:local, key, value) }
    carry_out(tab, deed)
    after = contents(tab)
    for key in before.keys() + after.keys() {
      if after.get(key) != before.get(key) { home.store(:local, key, after.get(key) else none) }
    }

    tab.close()
  }
}

test "whatever else is saved in the same moment, a link keeps its bench and loses no other" {
  set_time_limit(5m)
  deeds = [each(Deed.all), each(Deed.all), each(Deed.all)]
  home = open_blank_tab()
  recipes = ["c@3", "b@2", "a@1"].map(event => "\"length 30\\nkeys: {event}\"")
  home.store(:local, "benches", "\{\"recipes\": [{recipes.join(",")}]\}")
  home.visit(link_with("d@4"))

  // That link is old enough for a save to think of tidying it away.
  wait(2m)
  at_once(home, deeds)

  (found, links) = (kept(home), Set.of(deeds.filter_map(deed => linked(deed).map(it => Text(it)))))
  for event in links { expect found.count(other => other == event) == 1 }

  // Of an edit and a deletion that are saved together, only the later is sure to stand.
  expected: List<Text> = match deeds.last_where(deed => linked(deed) is none) {
    some(:move_event) => ["d@5", "c@3", "b@2", "a@1"]
    some(:delete_bench) => ["d@4", "b@2", "a@1"]
    else => ["d@4", "c@3", "b@2", "a@1"]
  }

  expect found.filter(event => not links.has(event)) == expected
}

test "a link is kept though one tab saves after seeing it, and another without having seen it" {
  home = open_tab(link_with("d@4"))
  slow = open_blank_tab(browser: "slow")
  for key, value in contents(home) { slow.store(:local, key, value) }
  carry_out(slow, :move_event)

  carry_out(open_blank_tab(), :open_x)
  home.press_in("d in keys at tick 4", "left")
  home.store(:local, "benches", slow.stored(:local, "benches"))
  expect kept(home) == ["x@7", "d@5"]
}

test "a link's bench stays deleted, until the tab that has it open edits it or it's opened again" {
  first = open_tab(link_with("x@7"))
  second = open_tab(link_with("d@4"))
  delete_latest(second)
  wait(each(0s, 2m))
  second.press_in("d in keys at tick 4", "right")
  expect kept(second) == ["d@5"] and row_of(first, "keys") == "x@7"
  if each(true, false) {
    first.press_in("x in keys at tick 7", "right")
    expect kept(second) == ["x@8", "d@5"]
  } else {
    first.visit(link_with("x@7"))
    expect kept(second) == ["x@7", "d@5"]
  }
}

test "a while after the list takes in the links, a save leaves nothing else stored" {
  tab = open_tab(link_with("x@7"))
  tab.visit(link_with("d@4"))
  tab.press_in("d in keys at tick 4", "right")
  wait(2m)
  tab.press_in("d in keys at tick 5", "right")
  expect tab.stored_keys(:local) == ["benches"] and kept(tab) == ["d@6", "x@7"]
}

test "saves that fail lose no link's bench" {
  tab = open_tab(link_with("x@7"))
  tab.visit(link_with("d@4"))
  tab.set_storage_full(true)
  tab.press_in("d in keys at tick 4", "right")
  wait(2m)
  tab.press_in("d in keys at tick 5", "right")
  expect kept(tab) == ["d@4", "x@7"]
}

test "a link that can't be stored still opens, with a notice" {
  tab = open_tab(link_with("x@7"))
  expect tab.count(css("[role=alert]"), showing: "save") == 0
  tab.set_storage_full(true)
  tab.visit(link_with("d@4"))
  expect row_of(tab, "keys") == "d@4" and tab.count(css("[role=alert]"), showing: "save") == 1
}
