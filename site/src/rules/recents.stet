// The benches that a browser keeps, as recipes, with the latest first.
//
// An edit replaces only the recipe that it started from. So if two tabs edit one bench, the second
// finds that recipe gone, and both versions are kept.
import ./examples

pub const max_kept = 30

pub fn edited(kept: [Text], before: Str, after: Str) -> List<Text> {
  claim result.first() == after
  claim every recipe in kept { recipe == before or is_example(recipe) or result.has(recipe) }

  var others: List<Text> = kept
  if others.find_where(recipe => recipe == before) is some(at) { _ = others.remove(at) }
  with_first(after, others)
}

// `left` is the bench that was open until now.
pub fn opened(kept: [Text], left: Str, recipe: Str) -> List<Text> {
  claim result.first() == recipe
  claim every other in kept { is_example(other) or result.has(other) }
  claim is_example(left) or result.has(left)

  edited(kept, recipe, recipe)
}

// An example that hasn't been changed is kept only while it's the latest.
pub fn own(kept: [Text]) -> List<Text> { kept.filter(recipe => not is_example(recipe)) }

fn is_example(recipe: Str) -> Bool {
  recipe == examples.blank or examples.all.any(example => example.recipe == recipe)
}

fn with_first(recipe: Str, others: [Text]) -> List<Text> {
  var kept = own(others)
  kept.insert(0, recipe)
  kept.truncate(min(kept.size, max_kept))
  kept
}
