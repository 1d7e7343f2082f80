// Keeps the benches in the browser's storage. rules/saved_list.stet says what each change does to
// their list.
//
// A browser has no lock on its storage, so if two tabs write that list at once, one overwrites the
// other. Links are often opened together, so a link's bench takes a longer way in.
//
// 1. `add_link` stores it under a key that no other tab writes, and it's listed from then on.
// 2. The next save, in any tab, takes it into the list.
// 3. Its key goes at a later save, once the list has settled, or at once if the bench is deleted.
import json { Json }
import storage
import uuid { Uuid }
import ../rules/saved_list { Deletion, Entry, Link }

// The list says which links it has taken in, and when it took the last of them. So if another tab
// overwrites it with one that lacks them, they're taken in again.
data Saved { recipes: List<Text> = [], links_taken: List<Uuid> = [], last_taken: Moment? = none }
Saved is Json

// After this long, no tab can still be about to write a list from before the links were taken in.
const settling_time = 1m

const link_prefix = "bench-link/"

live saved = storage.slot("benches", Saved {})

// These are in the order that they were opened, which is how their keys sort.
var links = stored_links()
live other_tabs = storage.watch(link_prefix, on.outside_change: read_links())

// Every bench that's kept, whether in the list or still only as a link, with the latest first.
pub live recipes = saved_list.with_links(@saved.value.recipes, @links, @saved.value.links_taken)

pub fn record_edit(before: Str, after: Str) {
  save((edit kept) => kept = saved_list.edited(kept, before, after))
}

pub fn record_opening(left: Str, opened: Str) {
  save((edit kept) => kept = saved_list.opened(kept, left, opened))
}

// If the link can't have a key of its own, saving the list either keeps it or says why not.
pub fn add_link(recipe: Str) {
  id = uuid.v7_after(@links.last()?.id, Clock.now(), Random.bytes(16))
  is_stored = Storage.set(:local, "{link_prefix}{id}", recipe)
  read_links()
  if not is_stored {
    save((edit kept) => kept = saved_list.with_on_top(kept, recipe))
  }
}

// Returns none if another tab has already edited or deleted that bench. This doesn't `save`, since
// taking in the links would need room, and deleting has to work when the storage is full.
pub fn delete(entry: Entry) -> Deletion? {
  read_links()
  @saved.read_again()
  deletion = try saved_list.deletion_of(@recipes, entry)

  // The bench may be stored as a link, in the list, or as both.
  remove_links(@links.filter(link => link.recipe == entry.recipe))
  _ = @saved.change(it => saved_list.delete(edit it.recipes, entry))
  deletion
}

// `open` is the recipe of the bench that's open.
pub fn put_back(deletion: Deletion, open: Str) {
  save((edit kept) => saved_list.put_back(edit kept, deletion, open))
}

// Takes in the links and changes the list, in one write. Then it removes the links' keys, if that
// write worked and the list has settled.
fn save(change_list: pure fn(edit List<Text>)) {
  read_links()
  (opened, now) = (@links, Clock.now())
  @saved.change(it => {
    it.take_in(opened, now)
    change_list(edit it.recipes)
  })

  if not @saved.has_failed and @saved.value.has_settled(now) { remove_links(opened) }
}

fn Saved.take_in(edit self, links: [Link], now: Moment) {
  if links.any(link => not @links_taken.has(link.id)) { @last_taken = now }
  @recipes = saved_list.with_links(@recipes, links, @links_taken)
  @links_taken = links.map(link => link.id)
}

fn Saved.has_settled(self, now: Moment) -> Bool {
  @last_taken is some(taken) and now - taken > settling_time
}

fn remove_links(unwanted: [Link]) {
  for link in unwanted { _ = Storage.set(:local, "{link_prefix}{link.id}", none) }
  read_links()
}

fn read_links() { @links = stored_links() }

fn stored_links() -> List<Link> {
  Storage.keys(:local).filter_map(key => {
    id = try uuid.parse(try key.strip_prefix(link_prefix))
    Link { id, recipe: try Storage.get(:local, key) }
  })
}
