import test_tabs { css, open_blank_tab, open_tab }
import ./helpers { link_to, open_bench, open_own_bench, row_of }

with test_tabs

test "an example opens on its most telling event and tick" {
  tab = open_tab("/")
  expect tab.texts(css(".headline")) == ["Dropped by results at tick 14."]
  open_bench(tab, "A photo finish")
  expect tab.texts(css(".headline")) == ["Reaches stored at tick 20."]
  expect tab.texts(css(".happenings li")).last()
    == "stored gets “b”, then sends “b”, then gets “x”, then drops “x”, then finishes."
}

test "an edited bench outlasts a reload, and the opening of another" {
  tab = open_tab("/")
  tab.type("Value", "mine")
  tab.reload()
  expect row_of(tab, "keys").contains("mine@5")
  open_bench(tab, "A new bench")
  expect row_of(tab, "keys") == "" and tab.is_disabled("Undo")
  open_own_bench(tab)
  expect row_of(tab, "keys").contains("mine@5")
}

test "two tabs that edit one bench lose neither's work" {
  one = open_tab("/")
  one.type("Value", "shared")
  other = open_tab("/")
  other.click("dog in keys at tick 29")
  one.type("Value", "left")
  other.type("Value", "right")
  one.reload()
  expect row_of(one, "keys").contains("shared@5") and row_of(one, "keys").contains("right@29")
  open_own_bench(one)
  expect row_of(one, "keys").contains("left@5")
}

test "a link opens its bench once, so a reload keeps the edits" {
  // This address is spelled out, since the links that people already have must go on opening.
  tab = open_tab("/?bench=a%3A%20x%402%0Ab%20%3D%20delay(a%2C3)")
  expect row_of(tab, "b") == "x@5" and tab.texts(css("h1")) == ["Untitled bench"]
  tab.type("Setting of b", "9")
  tab.reload()
  expect row_of(tab, "b") == "x@11"
}

test "a damaged link or save still leaves a bench to use" {
  tab = open_blank_tab()
  tab.store(:local, "benches", `{"recipes": ["nonsense"]}`)
  tab.visit(link_to("a: x"))
  expect tab.has_text(css(".toast"), "That bench can't be opened. Write an event as")
  expect row_of(tab, "results") == "cats@21 dog@39"
}

test "looking at an example forgets none of a person's benches, however many they have" {
  recipes = List.filled_by(30, at => "\"# Mine {at}\\nlength 40\\na:\"").join(",")
  tab = open_blank_tab()
  tab.store(:local, "benches", "\{\"recipes\": [{recipes}]\}")
  tab.visit("/")
  open_bench(tab, "A photo finish")
  open_bench(tab, "Mine 29")
  expect tab.texts(css("h1")) == ["Mine 29"]
}

test "a bench that another tab has made into something else is still kept when this tab leaves it" {
  one = open_tab("/")
  one.type("Value", "mine")
  other = open_tab("/")
  other.click("Row keys")
  other.click("Clear")
  open_bench(one, "A photo finish")
  open_own_bench(one)
  expect row_of(one, "keys").contains("mine@5")
}
