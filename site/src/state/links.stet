// The benches that were opened from links, until they're safely in the saved list.
//
// A browser has no lock on its storage, so if two tabs write that list at once, one overwrites the
// other. Links are often opened together, so each is stored under a key that no other tab writes.
import storage
import uuid
import ../rules/saved_list { Link }

const prefix = "bench-link/"

// These are in the order that they were opened, which is how their keys sort.
pub var all = stored()

live other_tabs = storage.watch(prefix, on.outside_change: read_again())

pub fn read_again() { @all = stored() }

fn stored() -> List<Link> {
  Storage.keys(:local).filter_map(key => {
    id = try uuid.parse(try key.strip_prefix(prefix))
    Link { id, recipe: try Storage.get(:local, key) }
  })
}

// Returns false if the browser won't store it.
pub fn add(recipe: Str) -> Bool {
  id = uuid.v7_after(@all.last()?.id, Clock.now(), Random.bytes(16))
  is_stored = Storage.set(:local, "{prefix}{id}", recipe)
  read_again()
  is_stored
}

pub fn remove(unwanted: [Link]) {
  for link in unwanted { _ = Storage.set(:local, "{prefix}{link.id}", none) }
  read_again()
}
