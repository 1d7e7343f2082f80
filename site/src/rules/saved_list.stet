// The list of every bench that a browser keeps, as recipes, with the latest first.
//
// An edit replaces only the recipe that it started from. So if two tabs edit one bench, the second
// finds that recipe gone, and both versions are kept.
import uuid { Uuid }
import ./examples

pub fn edited(kept: [Text], before: Str, after: Str) -> List<Text> {
  claim result.first() == after
  claim every recipe in kept { recipe == before or is_example(recipe) or result.has(recipe) }

  var others: List<Text> = kept
  if others.find_where(recipe => recipe == before) is some(at) { _ = others.remove(at) }
  var latest_first = own(others)
  latest_first.insert(0, after)
  latest_first
}

// Moves a bench to the top, or adds it there.
pub fn with_on_top(kept: [Text], recipe: Str) -> List<Text> { edited(kept, recipe, recipe) }

// `left` is the bench that was open until now, which another tab's edit may have replaced.
pub fn opened(kept: [Text], left: Str, recipe: Str) -> List<Text> {
  claim result.first() == recipe
  claim every other in kept { is_example(other) or result.has(other) }
  claim is_example(left) or result.has(left)

  with_left = if kept.has(left) { copy kept } else { with_on_top(kept, left) }
  with_on_top(with_left, recipe)
}

// One opening of a link.
pub data Link { id: Uuid, recipe: Text }

// The list once it has taken in each of the `links`, apart from those that it has already `taken`.
pub fn with_links(kept: [Text], links: [Link], taken: [Uuid]) -> List<Text> {
  // Each of those links keeps its bench, and loses no other.
  claim every link in links {
    taken.has(link.id) or is_example(link.recipe) or result.has(link.recipe)
  }

  claim every recipe in kept { is_example(recipe) or result.has(recipe) }

  // A bench that has since been deleted or edited isn't brought back by its link.
  claim every recipe in result {
    kept.has(recipe) or any link in links { link.recipe == recipe and not taken.has(link.id) }
  }

  var all: List<Text> = kept
  for link in links {
    if not taken.has(link.id) { all = with_on_top(all, link.recipe) }
  }

  all
}

// One bench in the list, named so that it's still the same one after another tab has saved.
// `older_copies` tells apart those that have the same recipe.
pub data Entry { recipe: Text, older_copies: Size }

pub fn entries(kept: [Text]) -> List<Entry> {
  var found = List<Entry>(), copies = Map<Text, Size>()
  for recipe in reverse kept {
    edit seen = copies.get_or_insert(recipe, 0)
    found.push(Entry { recipe, older_copies: seen })
    seen += 1
  }

  found.reversed()
}

// The list as it was, and the place of the bench that was taken out of it.
pub data Deletion { before: List<Text>, at: Size } where at < before.size

// Returns none if the bench has already gone.
pub fn delete(edit kept: List<Text>, entry: Entry) -> Deletion? {
  claim (result is none) == not (any at in 0..(old kept).size { is_at(old kept, at, entry) })
  claim if result is some(deletion) {
    deletion.before == old kept
      and is_at(old kept, deletion.at, entry)
      and kept == without(old kept, deletion.at)
  } else {
    kept == old kept
  }

  // No other bench is lost, however like this one it is.
  claim every recipe in old kept { recipe == entry.recipe or kept.has(recipe) }
  claim kept.size >= (old kept).size - 1

  deletion = try deletion_of(kept, entry)
  _ = kept.remove(deletion.at)
  deletion
}

// What `delete` would return, with the list left as it is.
pub fn deletion_of(kept: [Text], entry: Entry) -> Deletion? {
  claim (result is none) == not (any at in 0..kept.size { is_at(kept, at, entry) })
  claim if result is some(deletion) { deletion.before == kept and is_at(kept, deletion.at, entry) }

  for at in 0..kept.size {
    if kept[at] == entry.recipe and copies_of(entry.recipe, kept[at + 1..]) == entry.older_copies {
      return Deletion { before: kept, at }
    }
  }

  none
}

spec fn is_at(kept: [Text], at: Int, entry: Entry) -> Bool {
  kept.get(at) == entry.recipe
    and kept[at + 1..].count(other => other == entry.recipe) == entry.older_copies
}

spec fn without(kept: [Text], at: Int) -> [Text] {
  require 0 <= at < kept.size

  kept[..at] + kept[at + 1..]
}

// Puts the bench back above those that were older, unless another tab has saved it again since. The
// `open` bench doesn't count as that, since its next edit will replace it.
pub fn put_back(edit kept: List<Text>, deletion: Deletion, open: Str) {
  spec deleted = deletion.before[deletion.at]
  claim if old kept == without(deletion.before, deletion.at) { kept == deletion.before }
  claim kept.has(deleted)
  claim kept == old kept
    or any at, recipe in kept { recipe == deleted and without(kept, at) == old kept }

  recipe = deletion.before[deletion.at]
  if recipe != open and copies_of(recipe, kept) >= copies_of(recipe, deletion.before) { return }
  var at = kept.size
  for older in reverse deletion.before[deletion.at + 1..] {
    if at > 0 and kept[at - 1] == older { at -= 1 }
  }

  kept.insert(at, recipe)
}

fn copies_of(recipe: Str, kept: [Text]) -> Size { kept.count(other => other == recipe) }

// An example that hasn't been changed is kept only while it's the latest.
pub fn own(kept: [Text]) -> List<Text> { kept.filter(recipe => not is_example(recipe)) }

fn is_example(recipe: Str) -> Bool {
  recipe == examples.blank or examples.all.any(example => example.recipe == recipe)
}
