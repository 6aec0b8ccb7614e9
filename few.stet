// A list that usually has just one item, and then takes no memory of its own. Most fields go to
// only one place, and a List for each would make a catalog with no copies a third slower.

pub type Few<T: Owned> = one([T; 1]) | many(List<T>)

pub inline fn Few.items(self) -> [T] {
  match self {
    :one(only) => only[..]
    :many(all) => all[..]
  }
}

// Adds an item to the key's list, unless it's the first there already. So a rule that's repeated
// doesn't make its field seem to have copies. Returns whether it was added.
pub fn add<K: Key + Copy + Owned, T: Equal + Copy + Owned>(
  edit lists: Map<K, Few<T>>,
  take key: K,
  take item: T,
) -> Bool {
  if edit lists.get(key) is some(listed) {
    if listed.items().first() == item { return false }
    if edit listed is :many(all) { all.push(item) } else { listed = :many(listed.items() + [item]) }
  } else {
    lists[key] = :one([item])
  }

  true
}
