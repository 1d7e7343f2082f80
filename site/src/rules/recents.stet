// The benches that a browser keeps, as recipes, with the latest first.
//
// An edit replaces only the recipe that it started from. So if two tabs edit one bench, the second
// finds that recipe gone, and both versions are kept.
import ./examples

pub const max_kept = 30

pub fn edited(kept: [Text], before: Str, after: Str) -> List<Text> {
  var others: List<Text> = kept
  if others.find_where(recipe => recipe == before) is some(at) { _ = others.remove(at) }
  with_first(after, others)
}

pub fn opened(kept: [Text], recipe: Str) -> List<Text> { edited(kept, recipe, recipe) }

// An example that hasn't been changed is kept only while it's the latest.
pub fn own(kept: [Text]) -> List<Text> {
  kept.filter(
    recipe => recipe != examples.blank and not examples.all.any(it => it.recipe == recipe)
  )
}

fn with_first(recipe: Str, others: [Text]) -> List<Text> {
  var kept = own(others)
  kept.insert(0, recipe)
  kept.truncate(min(kept.size, max_kept))
  kept
}
