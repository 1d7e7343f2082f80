import test_tabs { BrowserTab, css }
import ../rules/helpers as benches { typing }
import ./helpers { exported, open_recipe, recipe_of, send_to_a_friend, set_tick_length }

with test_tabs

const about_typing: List<Text> = [
  "“c” (keys, 0 ms) is dropped by quiet. By ticks, it reaches quiet.",
  "quiet sends “ca” “cat”. By ticks, it sends “c” “ca” “cat”.",
]

fn warned(tab: BrowserTab) -> List<Text> { tab.texts(css(".rounding li")) }

test "the warning says what happens at the exact times, and goes once that's the same" {
  tab = open_recipe(typing)
  expect tab.is_visible("Rounding to ticks changes the answer. At the exact times:")
  expect warned(tab) == about_typing
  tab.type("Setting of quiet", "5")
  expect tab.count(css(".rounding")) == 0
}

test "the warning is in both exports, after a reload, and in the bench's link" {
  tab = open_recipe(typing)
  tab.reload()
  expect warned(tab) == about_typing
  expect exported(tab, format: each("Plain text", "Markdown"))
    .ends_with("At the exact times:\n\n- {about_typing.join("\n- ")}")
  other = send_to_a_friend(tab)
  expect warned(other) == about_typing and recipe_of(other) == typing
}

test "selecting an input whose result differs says so, and selecting any other doesn't" {
  tab = open_recipe(typing)
  tab.click("c in keys at tick 0")
  expect tab.texts(css(".headline")) == ["Reaches quiet at tick 6."]
  expect tab.texts(css(".exact-fate"))
    == ["At the exact times, it is dropped by quiet. By ticks, it reaches quiet."]
  tab.click(each("ca in keys at tick 6", "c in quiet at tick 6"))
  expect tab.count(css(".exact-fate")) == 0
}

test "the warning follows the tick length" {
  tab = open_recipe(typing)
  set_tick_length(tab, "10")
  expect tab.count(css(".rounding")) == 0
  set_tick_length(tab, "50")
  expect warned(tab) == about_typing
}

test "an event that's moved and moved back is on its tick, until Undo" {
  tab = open_recipe(typing)
  tab.click("ca in keys at tick 6")
  tab.click("One tick later")
  tab.click("One tick earlier")
  expect tab.texts(css(".fate h2")) == ["ca in keys at tick 6 (300 ms)"]
  expect tab.count(css(".rounding")) == 0
  tab.click("Undo")
  tab.click("Undo")
  expect tab.texts(css(".fate h2")) == ["ca in keys at tick 6 (290 ms)"]
  expect warned(tab) == about_typing
}

test "a press that wobbles within its tick keeps the exact time" {
  tab = open_recipe(typing)
  tab.point_at("ca in keys at tick 6", 10.0, 13.0)
  tab.pointer_down()
  tab.point_at("ca in keys at tick 6", 14.0, 13.0)
  tab.pointer_up()
  expect warned(tab) == about_typing and tab.is_disabled("Undo")
}

test "a long warning leaves the board most of its room, on a phone too" {
  set_time_limit(120s)
  keys = List.filled_by(60, at => "keystroke{at}@{at * 96}ms").join(" ")
  tab = open_recipe("tick 50ms\nlength 120\nkeys: {keys}\nquiet = debounce(keys, 2)")
  (width, height) = each((1280, 800), (360, 740))
  tab.resize(width, height)
  expect warned(tab).size > 50
  expect tab.bounding_box(css(".board")).height >= 2.0 * tab.bounding_box(css(".rounding")).height
  expect not tab.overflows_horizontally(css("html, .rounding, .heading"))
}
