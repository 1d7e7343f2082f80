// The benches that a browser keeps, as recipes, with the latest first.
//
// An edit replaces only the recipe that it started from. So if two tabs edit one bench, the second
// finds that recipe gone, and both versions are kept.
import ./examples

pub fn edited(kept: [Text], before: Str, after: Str) -> List<Text> {
  claim result.first() == after
  claim every recipe in kept { recipe == before or is_example(recipe) or result.has(recipe) }

  var others: List<Text> = kept
  if others.find_where(recipe => recipe == before) is some(at) { _ = others.remove(at) }
  var latest_first = own(others)
  latest_first.insert(0, after)
  latest_first
}

// `left` is the bench that was open until now, which another tab's edit may have replaced.
pub fn opened(kept: [Text], left: Str, recipe: Str) -> List<Text> {
  claim result.first() == recipe
  claim every other in kept { is_example(other) or result.has(other) }
  claim is_example(left) or result.has(left)

  with_left = if kept.has(left) { copy kept } else { edited(kept, left, left) }
  edited(with_left, recipe, recipe)
}

// An example that hasn't been changed is kept only while it's the latest.
pub fn own(kept: [Text]) -> List<Text> { kept.filter(recipe => not is_example(recipe)) }

fn is_example(recipe: Str) -> Bool {
  recipe == examples.blank or examples.all.any(example => example.recipe == recipe)
}
