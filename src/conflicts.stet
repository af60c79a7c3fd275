// What an underwriter has to settle.
import json { Json }
import time { Date }
import ./ledger { Entry }
import ./policy { Change, Clash, Field, Item, Version }
import ./timeline { Timeline }

part conflicts_terms

pub data Conflict is Json {
  endorsement: Text,
  effective: Date,
  reason: Reason,
  left_off: List<Item>,  // if it's set aside, what it adds that isn't insured on its date
}

pub type Reason =
  | set_aside(Clash)       // It couldn't be applied, and none of it is in force.
  | overwrites(Overwrite)  // It's in force, and undoes part of a backdated endorsement.
  | reused_id(ReusedId)    // It's in force, but perhaps on another vehicle or driver than it meant.

// `backdated` applies earlier but was received later, so the endorsement that overwrites it
// was written without knowing of it.
pub data Overwrite { field: Field, value: Text, backdated: Text, backdated_value: Text }

// `backdated` removed this vehicle or driver, and `added_by` was the last to add its id again. The
// input can't tell a replacement from the same one put back.
pub data ReusedId { item: Item, backdated: Text, added_by: Text }

Reason is Json

Reason is Shown {
  fn text(self) -> Text {
    match self {
      :set_aside(clash) => "set aside, because {clash}"
      :overwrites(clash) => "applied, but it sets {clash.field} to {clash.value} "
        + "where backdated {clash.backdated} set it to {clash.backdated_value}"
      :reused_id(reused) => "applied, but it refers to {reused.item}, "
        + "which backdated {reused.backdated} removed and {reused.added_by} then added again"
    }
  }
}

// What one endorsement sets a field to.
type Instruction { endorsement: Text, received: Int, value: Text }

// For each vehicle and driver, the endorsements that removed it, in the order in which they apply.
type Removals = Map<Item, List<Removal>>
type Removal { endorsement: Text, received: Int }

// For each item, the last endorsement to add it.
type Adders = Map<Item, Text>

// The entries are in date order, and so is the result. The timeline is the one that they lead to.
pub fn find(entries: [Entry], timeline: Timeline) -> List<Conflict> {
  // An endorsement is listed as set aside if and only if it's out of force.
  claim every entry in entries {
    if entry.clash is not none { result.any(conflict => reports(conflict, entry)) }
  }

  claim every conflict in result {
    if conflict.reason is :set_aside(_) { entries.any(entry => reports(conflict, entry)) }
  }

  claim has_true_left_off(result, entries, timeline)
  claim has_every_overwrite(result, entries, entries.size)
  claim has_only_true_overwrites(result, entries)
  claim has_every_reused_id(result, entries, entries.size)
  claim has_only_true_reused_ids(result, entries)

  // Both of an overwrite's values are really on the policy once their endorsements have applied.
  claim every conflict in result {
    if conflict.reason is :overwrites(overwrite) {
      leaves(entries, conflict.endorsement, overwrite.field, overwrite.value)
        and leaves(entries, overwrite.backdated, overwrite.field, overwrite.backdated_value)
    }
  }

  // Whatever else is on file, no backdated value is replaced unnoticed by an endorsement that was
  // written without knowing of it.
  claim every at, entry in entries {
    every from in 0..at {
      every field: Field {
        if instruction_in(entries[from], field) is some(backdated)
            and is_left_alone(entries, from + 1, at, field)
            and overwrite_by(entry, field, backdated) is some(overwrite) {
          any conflict in result {
            names(conflict, entry) and conflict.reason == :overwrites(overwrite)
          }
        }
      }
    }
  }

  // Of the instructions so far, each field has one that took effect last and one that was received
  // last.
  var last = Map<Field, Instruction>(), newest = Map<Field, Instruction>()
  var removals = Removals(), adders = Adders()
  var conflicts = List<Conflict>()
  for at, entry in entries {
    invariant every field: Field { last.get(field) == last_instruction(entries[..at], field) }
    invariant every field: Field {
      newest.get(field) == newest_instruction(entries[..at], field)
    }

    invariant every item: Item {
      every received: Int {
        remover_after(removals, item, received) == last_remover(entries[..at], item, received)
      }
    }

    invariant every item: Item { adders.get(item) == last_adder(entries[..at], item) }

    // What was set aside so far is listed.
    invariant every earlier in entries[..at] {
      if earlier.clash is not none { conflicts.any(conflict => reports(conflict, earlier)) }
    }

    invariant has_every_overwrite(conflicts, entries, at)
    invariant has_every_reused_id(conflicts, entries, at)

    // Nothing false has been listed.
    invariant has_only_true_overwrites(conflicts, entries)
      and has_only_true_reused_ids(conflicts, entries)

    if entry.clash is some(clash) {
      flag(edit conflicts, entry, [:set_aside(clash)], items_left_off(entry, timeline))
    } else {
      reused = reused_ids(removals, adders, entry)
      flag(edit conflicts, entry, reused.map(found => Reason.reused_id(found)))
      prove every item: Item {
        if missed_remover(entries, at, item) is some(backdated) {
          adders.get(item) is some(added_by) and reused.has(ReusedId { item, backdated, added_by })
        }
      }

      prove every item: Item {
        if missed_remover(entries, at, item) is not none {
          any conflict in conflicts { reports_reuse(conflict, entries, at, item) }
        }
      }

      record_removals(edit removals, entry)
      record_additions(edit adders, entry)

      overwrites = record_instructions(edit last, edit newest, entry)
      flag(edit conflicts, entry, overwrites.map(found => Reason.overwrites(found)))

      // The earlier overwrites are still listed.
      prove has_every_overwrite(conflicts, entries, at)
    }
  }

  conflicts
}

// Adds a conflict of the entry's for each reason.
fn flag(edit conflicts: List<Conflict>, entry: Entry, reasons: [Reason], left_off: [Item] = []) {
  claim (old conflicts).is_prefix_of(conflicts)
  claim conflicts.size == (old conflicts).size + reasons.size
  claim every at, reason in reasons {
    added = conflicts[(old conflicts).size + at]
    names(added, entry) and added.reason == reason and added.left_off == left_off
  }

  (id, effective) = (entry.endorsement.id, entry.endorsement.effective)
  for reason in reasons {
    conflicts.push(Conflict { endorsement: id, effective, reason, left_off })
  }
}

// What the entry adds that isn't on the policy on its date, in the order in which it first does.
// If it swaps a vehicle or driver, what the policy has under that id is the old one.
fn items_left_off(entry: Entry, timeline: Timeline) -> List<Item> {
  claim every item: Item { result.has(item) == is_left_off(item, entry, timeline) }

  version = timeline.version_on(entry.endorsement.effective) else panic("it's dated in the term")
  added = Set.of(entry.endorsement.changes.filter_map(change => change.item_added()))
  swapped = items_swapped_by(entry.endorsement.changes)
  added.keys().filter(item => not version.has(item) or swapped.has(item))
}

// The vehicles and drivers that the changes remove and then add again.
fn items_swapped_by(changes: [Change]) -> Set<Item> {
  claim every item: Item { result.has(item) == policy.swaps(changes, item) }

  var swapped = Set<Item>(), freed = Set<Item>()
  for done, change in changes {
    invariant every item: Item { freed.has(item) == policy.frees_id(changes[..done], item) }

    if change.item_freed() is some(item) { freed.add(item) }
    if change.item_added() is some(item) and freed.has(item) { swapped.add(item) }
  }

  swapped
}

// What the entry refers to that a backdated endorsement removed. Of several, this names the last.
fn reused_ids(removals: Removals, adders: Adders, entry: Entry) -> List<ReusedId> {
  claim every reused: ReusedId {
    result.has(reused)
      == (policy.relies_on(entry.endorsement.changes, reused.item)
        and remover_after(removals, reused.item, entry.received) == reused.backdated
        and adders.get(reused.item) == reused.added_by)
  }

  claim every item: Item {
    if policy.relies_on(entry.endorsement.changes, item)
        and remover_after(removals, item, entry.received) is not none {
      adders.has(item)
    }
  }

  items_relied_on(entry.endorsement.changes).filter_map(item => {
    backdated = try remover_after(removals, item, entry.received)
    added_by = adders.get(item) else panic("the entry applied, so the id was added again")
    ReusedId { item, backdated, added_by }
  })
}

// The last endorsement to remove the item, of those that were received after `received`.
fn remover_after(removals: Removals, item: Item, received: Int) -> Text? {
  (try removals.get(item)).last_where(removal => removal.received > received)?.endorsement
}

fn record_removals(edit removals: Removals, entry: Entry) {
  proved require entry.clash is none
  claim every item: Item {
    every received: Int {
      remover_after(removals, item, received)
        == if removes_after(entry, item, received) {
          some(entry.endorsement.id)
        } else {
          remover_after(old removals, item, received)
        }
    }
  }

  (id, changes) = (entry.endorsement.id, entry.endorsement.changes)
  for done, change in changes {
    invariant every item: Item {
      every received: Int {
        is_removed = entry.received > received and policy.frees_id(changes[..done], item)
        remover_after(removals, item, received)
          == if is_removed { some(id) } else { remover_after(old removals, item, received) }
      }
    }

    removed = change.item_freed() else continue
    removals.get_or_insert(removed, []).push(Removal { endorsement: id, received: entry.received })
  }
}

fn record_additions(edit adders: Adders, entry: Entry) {
  proved require entry.clash is none
  claim every item: Item {
    adders.get(item)
      == if is_adder(entry, item) { some(entry.endorsement.id) } else { (old adders).get(item) }
  }

  (id, changes) = (entry.endorsement.id, entry.endorsement.changes)
  for done, change in changes {
    invariant every item: Item {
      is_added = changes[..done].any(earlier => policy.adds(earlier, item))
      adders.get(item) == if is_added { some(id) } else { (old adders).get(item) }
    }

    if change.item_added() is some(item) { adders[item] = id }
  }
}

// What the changes refer to without having added it, in the order in which they first do.
fn items_relied_on(changes: [Change]) -> Set<Item> {
  claim every item: Item { result.has(item) == policy.relies_on(changes, item) }

  var items = Set<Item>(), added = Set<Item>()
  for done, change in changes {
    invariant every item: Item { items.has(item) == policy.relies_on(changes[..done], item) }
    invariant every item: Item {
      added.has(item) == changes[..done].any(earlier => policy.adds(earlier, item))
    }

    items.extend(change.items_referred_to().filter(item => not added.has(item)))
    if change.item_added() is some(item) { added.add(item) }
  }

  items
}

// Records what the entry sets, and returns where that goes against a newer instruction: the one
// that it replaces, or else the newest.
fn record_instructions(
  edit last: Map<Field, Instruction>,
  edit newest: Map<Field, Instruction>,
  entry: Entry,
) -> List<Overwrite> {
  proved require entry.clash is none
  claim every field: Field {
    last.get(field) == (instruction_in(entry, field) else (old last).get(field))
  }

  claim every field: Field {
    newest.get(field) == newer((old newest).get(field), instruction_in(entry, field))
  }

  claim every field: Field {
    if overwrite_of_either(entry, field, (old last).get(field), (old newest).get(field))
        is some(overwrite) {
      result.has(overwrite)
    }
  }

  claim every overwrite in result {
    field = overwrite.field
    overwrite_of_either(entry, field, (old last).get(field), (old newest).get(field)) == overwrite
  }

  values = values_set_by(entry.endorsement.changes)
  var overwrites = List<Overwrite>()
  for field, value in values {
    own = Instruction { endorsement: entry.endorsement.id, received: entry.received, value }
    found = own.overwrite_of(field, last.get(field)) else own.overwrite_of(field, newest.get(field))
    if found is some(overwrite) { overwrites.push(overwrite) }
    if not (newest.get(field) is some(other) and other.received > own.received) {
      newest[field] = own
    }

    last[field] = own
  }

  overwrites
}

fn Instruction.overwrite_of(self, field: Field, earlier: read Instruction?) -> Overwrite? {
  other = try earlier
  if other.received <= @received or other.value == @value { return none }
  Overwrite { field, value: @value, backdated: other.endorsement, backdated_value: other.value }
}

// A value that the same endorsement goes on to replace or remove is never in force.
fn values_set_by(changes: [Change]) -> Map<Field, Text> {
  claim every field: Field { result.get(field) == last_set(changes, field) }

  var values = Map<Field, Text>()
  for change in changes { record_change(edit values, change) }

  values
}

fn record_change(edit values: Map<Field, Text>, change: Change) {
  claim every field: Field {
    values.get(field) == policy.changed_value((old values).get(field), change, field)
  }

  for (field, value) in change.fields_set() { values[field] = value }
  for field in change.fields_removed() { values.swap_remove(field) }
}
