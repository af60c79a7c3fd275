// What counts as a conflict, in the terms that claims use. The program calls none of these.
part of conflicts

pub spec fn names(conflict: Conflict, entry: Entry) -> Bool {
  conflict.endorsement == entry.endorsement.id and conflict.effective == entry.endorsement.effective
}

pub spec fn reports(conflict: Conflict, entry: Entry) -> Bool {
  names(conflict, entry) and conflict.reason is :set_aside(clash) and entry.clash == clash
}

// The entry adds the item, and the policy lacks it on the entry's date. What the policy has under
// that id doesn't count if the entry would have removed it first.
spec fn is_left_off(item: Item, entry: Entry, timeline: Timeline) -> Bool {
  changes = entry.endorsement.changes
  version = timeline.in_force(entry.endorsement.effective.day_number()) else return false
  policy.swaps(changes, item)
    or (not version.has(item) and any change in changes { policy.adds(change, item) })
}

spec fn has_true_left_off(conflicts: [Conflict], entries: [Entry], timeline: Timeline) -> Bool {
  every conflict in conflicts {
    if conflict.reason is :set_aside(_) {
      any entry in entries {
        reports(conflict, entry) and every item: Item {
          conflict.left_off.has(item) == is_left_off(item, entry, timeline)
        }
      }
    } else {
      conflict.left_off.is_empty()
    }
  }
}

// The endorsement is in force, and leaves the field with this value, whatever version it applies
// to.
spec fn leaves(entries: [Entry], id: Text, field: Field, value: Text) -> Bool {
  any entry in entries {
    entry.endorsement.id == id and entry.clash is none and every version: Version {
      version.value_after(entry.endorsement.changes, field) == value
    }
  }
}

// The last value that any of the changes gives the field, unless a later one removes it.
spec fn last_set(changes: [Change], field: Field) -> Text? {
  claim every version: Version {
    result is none or version.value_after(changes, field) == result
  }

  last = try changes.last()
  if policy.removes(last, field) { return none }
  policy.value_set(last, field) else last_set(changes[..changes.size - 1], field)
}

// What the entry says of the field. One that's set aside says nothing.
spec fn instruction_in(entry: Entry, field: Field) -> Instruction? {
  if entry.clash is not none { return none }
  value = try last_set(entry.endorsement.changes, field)
  Instruction { endorsement: entry.endorsement.id, received: entry.received, value }
}

// None of the entries from `start` until `end` sets the field.
spec fn is_left_alone(entries: [Entry], start: Int, end: Int, field: Field) -> Bool {
  every at, entry in entries {
    if start <= at < end { instruction_in(entry, field) is none }
  }
}

spec fn last_instruction(entries: [Entry], field: Field) -> Instruction? {
  // One of the entries gave it, and it stands until another sets the field.
  claim result is none or any entry in entries { instruction_in(entry, field) == result }
  claim every at, entry in entries {
    if instruction_in(entry, field) is not none
        and is_left_alone(entries, at + 1, entries.size, field) {
      result == instruction_in(entry, field)
    }
  }

  last = try entries.last()
  instruction_in(last, field) else last_instruction(entries[..entries.size - 1], field)
}

spec fn newest_instruction(entries: [Entry], field: Field) -> Instruction? {
  // One of the entries gave it, and none that speaks of the field was received later.
  claim result is none or any entry in entries { instruction_in(entry, field) == result }
  claim every entry in entries {
    if instruction_in(entry, field) is not none {
      result is some(newest) and newest.received >= entry.received
    }
  }

  last = try entries.last()
  newer(newest_instruction(entries[..entries.size - 1], field), instruction_in(last, field))
}

spec fn newer(first: Instruction?, second: Instruction?) -> Instruction? {
  if first is some(a) and second is some(b) and a.received > b.received {
    first
  } else {
    second else first
  }
}

// How the entry goes against an instruction that comes before it, but was received after it.
spec fn overwrite_by(entry: Entry, field: Field, standing: Instruction?) -> Overwrite? {
  (own, backdated) = (try instruction_in(entry, field), try standing)
  if backdated.received <= own.received or backdated.value == own.value { return none }
  Overwrite {
    field,
    value: own.value,
    backdated: backdated.endorsement,
    backdated_value: backdated.value,
  }
}

spec fn overwrite_of_either(
  entry: Entry,
  field: Field,
  last: Instruction?,
  newest: Instruction?,
) -> Overwrite? {
  overwrite_by(entry, field, last) else overwrite_by(entry, field, newest)
}

spec fn overwrite_at(entries: [Entry], at: Int, field: Field) -> Overwrite? {
  claim if result is some(overwrite) {
    leaves(entries, overwrite.backdated, field, overwrite.backdated_value)
  }

  entry = try entries.get(at)
  before = entries[..at]
  overwrite_of_either(
    entry,
    field,
    last_instruction(before, field),
    newest_instruction(before, field),
  )
}

// Each overwrite by one of the first `count` entries is among the conflicts.
spec fn has_every_overwrite(conflicts: [Conflict], entries: [Entry], count: Int) -> Bool {
  every at, entry in entries {
    every field: Field {
      if at < count and overwrite_at(entries, at, field) is some(overwrite) {
        any conflict in conflicts {
          names(conflict, entry) and conflict.reason == :overwrites(overwrite)
        }
      }
    }
  }
}

spec fn has_only_true_overwrites(conflicts: [Conflict], entries: [Entry]) -> Bool {
  every conflict in conflicts {
    if conflict.reason is :overwrites(overwrite) {
      any at, entry in entries {
        names(conflict, entry) and overwrite_at(entries, at, overwrite.field) == overwrite
      }
    }
  }
}

// The entry is in force, removes the vehicle or driver, and was received after `received`.
spec fn removes_after(entry: Entry, item: Item, received: Int) -> Bool {
  entry.clash is none
    and entry.received > received
    and policy.frees_id(entry.endorsement.changes, item)
}

spec fn last_remover(entries: [Entry], item: Item, received: Int) -> Text? {
  // If any of the entries removes the item, it's the last that does.
  claim every entry in entries {
    if removes_after(entry, item, received) { result is not none }
  }

  claim result is none or any at, entry in entries {
    entry.endorsement.id == result
      and removes_after(entry, item, received)
      and every later in at + 1..entries.size { not removes_after(entries[later], item, received) }
  }

  last = try entries.last()
  if removes_after(last, item, received) { return last.endorsement.id }
  last_remover(entries[..entries.size - 1], item, received)
}

// The entry is in force, and adds the item.
spec fn is_adder(entry: Entry, item: Item) -> Bool {
  entry.clash is none and any change in entry.endorsement.changes { policy.adds(change, item) }
}

spec fn last_adder(entries: [Entry], item: Item) -> Text? {
  // It adds the item, and none of the entries after it does.
  claim result is none or any at, entry in entries {
    entry.endorsement.id == result
      and is_adder(entry, item)
      and every later in at + 1..entries.size { not is_adder(entries[later], item) }
  }

  last = try entries.last()
  if is_adder(last, item) { return last.endorsement.id }
  last_adder(entries[..entries.size - 1], item)
}

// The entry at this position is in force, and refers to an item that this backdated one removed.
pub spec fn missed_remover(entries: [Entry], at: Int, item: Item) -> Text? {
  entry = try entries.get(at)
  if entry.clash is not none or not policy.relies_on(entry.endorsement.changes, item) {
    return none
  }

  last_remover(entries[..at], item, entry.received)
}

// The conflict is that entry's over the item, and names the last to remove it and the last to add
// it.
pub spec fn reports_reuse(conflict: Conflict, entries: [Entry], at: Int, item: Item) -> Bool {
  entry = entries.get(at) else return false
  names(conflict, entry)
    and conflict.reason is :reused_id(reused)
    and reused.item == item
    and missed_remover(entries, at, item) == reused.backdated
    and last_adder(entries[..at], item) == reused.added_by
}

// Each reused id that one of the first `count` entries refers to is among the conflicts.
spec fn has_every_reused_id(conflicts: [Conflict], entries: [Entry], count: Int) -> Bool {
  every at in 0..entries.size {
    every item: Item {
      if at < count and missed_remover(entries, at, item) is not none {
        any conflict in conflicts { reports_reuse(conflict, entries, at, item) }
      }
    }
  }
}

spec fn has_only_true_reused_ids(conflicts: [Conflict], entries: [Entry]) -> Bool {
  every conflict in conflicts {
    if conflict.reason is :reused_id(reused) {
      any at in 0..entries.size { reports_reuse(conflict, entries, at, reused.item) }
    }
  }
}

// These are just the reused ids that the entry refers to, if it applies after the earlier ones.
spec fn are_reused_ids(reused: [ReusedId], entry: Entry, earlier: [Entry]) -> Bool {
  (every found in reused {
    policy.relies_on(entry.endorsement.changes, found.item)
      and last_remover(earlier, found.item, entry.received) == found.backdated
      and last_adder(earlier, found.item) == found.added_by
  })
    and every item: Item {
      if policy.relies_on(entry.endorsement.changes, item)
          and last_remover(earlier, item, entry.received) is not none {
        any found in reused { found.item == item }
      }
    }
}

// It has what these entries removed and added.
spec fn IdHistory.has_recorded(self, entries: [Entry]) -> Bool {
  every item: Item {
    @adders.get(item) == last_adder(entries, item) and every received: Int {
      @remover_after(item, received) == last_remover(entries, item, received)
    }
  }
}

// It has what these entries set.
spec fn Instructions.has_recorded(self, entries: [Entry]) -> Bool {
  every field: Field {
    @last.get(field) == last_instruction(entries, field)
      and @newest.get(field) == newest_instruction(entries, field)
  }
}
