// Finds where an endorsement refers to a vehicle or driver that a backdated one removed.
part of conflicts

// What the endorsements in force so far have done with each id.
type IdHistory {
  removals: Map<Item, List<Removal>> = Map(),  // in the order in which they apply
  adders: Map<Item, Text> = Map(),             // the last endorsement to add it
}

type Removal { endorsement: Text, received: Int }

// Returns the reused ids that the entry refers to, and records what it removes and adds.
fn IdHistory.review(edit self, entry: Entry) -> List<ReusedId> {
  proved require entry.clash is none
  claim every earlier: List<Entry> {
    if (old self).has_recorded(earlier) {
      @has_recorded(earlier + [entry]) and are_reused_ids(result, entry, earlier)
    }
  }

  reused = @reused_by(entry)
  @record_removals(entry)
  @record_additions(entry)
  reused
}

// What the entry refers to that a backdated endorsement removed. Of several, this names the last.
fn IdHistory.reused_by(self, entry: Entry) -> List<ReusedId> {
  claim every reused: ReusedId {
    result.has(reused)
      == (policy.relies_on(entry.endorsement.changes, reused.item)
        and @remover_after(reused.item, entry.received) == reused.backdated
        and @adders.get(reused.item) == reused.added_by)
  }

  claim every item: Item {
    if policy.relies_on(entry.endorsement.changes, item)
        and @remover_after(item, entry.received) is not none {
      @adders.has(item)
    }
  }

  items_relied_on(entry.endorsement.changes).filter_map(item => {
    backdated = try @remover_after(item, entry.received)
    added_by = @adders.get(item) else panic("the entry applied, so the id was added again")
    ReusedId { item, backdated, added_by }
  })
}

// The last endorsement to remove the item, of those that were received after `received`.
fn IdHistory.remover_after(self, item: Item, received: Int) -> Text? {
  (try @removals.get(item)).last_where(removal => removal.received > received)?.endorsement
}

fn IdHistory.record_removals(edit self, entry: Entry) {
  proved require entry.clash is none
  claim every item: Item {
    every received: Int {
      @remover_after(item, received)
        == if removes_after(entry, item, received) {
          some(entry.endorsement.id)
        } else {
          (old self).remover_after(item, received)
        }
    }
  }

  (id, changes) = (entry.endorsement.id, entry.endorsement.changes)
  for done, change in changes {
    invariant every item: Item {
      every received: Int {
        is_removed = entry.received > received and policy.frees_id(changes[..done], item)
        @remover_after(item, received)
          == if is_removed { some(id) } else { (old self).remover_after(item, received) }
      }
    }

    removed = change.item_freed() else continue
    @removals.get_or_insert(removed, []).push(Removal { endorsement: id, received: entry.received })
  }
}

fn IdHistory.record_additions(edit self, entry: Entry) {
  proved require entry.clash is none
  claim every item: Item {
    @adders.get(item)
      == if is_adder(entry, item) { some(entry.endorsement.id) } else { (old @adders).get(item) }
  }

  (id, changes) = (entry.endorsement.id, entry.endorsement.changes)
  for done, change in changes {
    invariant every item: Item {
      is_added = changes[..done].any(earlier => policy.adds(earlier, item))
      @adders.get(item) == if is_added { some(id) } else { (old @adders).get(item) }
    }

    if change.item_added() is some(item) { @adders[item] = id }
  }
}

// What the changes refer to without having added it, in the order in which they first do.
fn items_relied_on(changes: [Change]) -> Set<Item> {
  claim every item: Item { result.has(item) == policy.relies_on(changes, item) }

  var items = Set<Item>(), added = Set<Item>()
  for done, change in changes {
    invariant every item: Item { items.has(item) == policy.relies_on(changes[..done], item) }
    invariant every item: Item {
      added.has(item) == changes[..done].any(earlier => policy.adds(earlier, item))
    }

    items.extend(change.items_referred_to().filter(item => not added.has(item)))
    if change.item_added() is some(item) { added.add(item) }
  }

  items
}
