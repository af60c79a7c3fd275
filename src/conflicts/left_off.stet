// Finds what an endorsement leaves off the policy by being set aside.
part of conflicts

// What the entry adds that isn't on the policy on its date, in the order in which it first does.
// If it swaps a vehicle or driver, what the policy has under that id is the old one.
fn items_left_off(entry: Entry, timeline: Timeline) -> List<Item> {
  claim every item: Item { result.has(item) == is_left_off(item, entry, timeline) }

  version = timeline.version_on(entry.endorsement.effective) else panic("it's dated in the term")
  added = Set.of(entry.endorsement.changes.filter_map(change => change.item_added()))
  swapped = items_swapped_by(entry.endorsement.changes)
  added.keys().filter(item => not version.has(item) or swapped.has(item))
}

// The vehicles and drivers that the changes remove and then add again.
fn items_swapped_by(changes: [Change]) -> Set<Item> {
  claim every item: Item { result.has(item) == policy.swaps(changes, item) }

  var swapped = Set<Item>(), freed = Set<Item>()
  for done, change in changes {
    invariant every item: Item { freed.has(item) == policy.frees_id(changes[..done], item) }

    if change.item_freed() is some(item) { freed.add(item) }
    if change.item_added() is some(item) and freed.has(item) { swapped.add(item) }
  }

  swapped
}
