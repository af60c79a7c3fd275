// What an underwriter has to settle. Each kind of conflict has its own file in conflicts/.
import json { Json }
import time { Date }
import ./ledger { Entry }
import ./policy { Change, Clash, Field, Item, Version }
import ./timeline { Timeline }

part conflicts/left_off, conflicts/overwrites, conflicts/reused_ids, conflicts_terms

pub data Conflict is Json {
  endorsement: Text,
  effective: Date,
  reason: Reason,
  left_off: List<Item>,  // if it's set aside, what it adds that isn't insured on its date
}

pub type Reason =
  | set_aside(Clash)       // It couldn't be applied, and none of it is in force.
  | overwrites(Overwrite)  // It's in force, and undoes part of a backdated endorsement.
  | reused_id(ReusedId)    // It's in force, but perhaps on another vehicle or driver than it meant.

// `backdated` applies earlier but was received later, so the endorsement that overwrites it
// was written without knowing of it.
pub data Overwrite { field: Field, value: Text, backdated: Text, backdated_value: Text }

// `backdated` removed this vehicle or driver, and `added_by` was the last to add its id again. The
// input can't tell a replacement from the same one put back.
pub data ReusedId { item: Item, backdated: Text, added_by: Text }

Reason is Json

Reason is Shown {
  fn text(self) -> Text {
    match self {
      :set_aside(clash) => "set aside, because {clash}"
      :overwrites(overwrite) => "applied, but it sets {overwrite.field} to {overwrite.value} "
        + "where backdated {overwrite.backdated} set it to {overwrite.backdated_value}"
      :reused_id(reused) => "applied, but it refers to {reused.item}, "
        + "which backdated {reused.backdated} removed and {reused.added_by} then added again"
    }
  }
}

// The entries are in date order, and so is the result. The timeline is the one that they lead to.
pub fn find(entries: [Entry], timeline: Timeline) -> List<Conflict> {
  // An endorsement is listed as set aside if and only if it's out of force.
  claim every entry in entries {
    if entry.clash is not none { result.any(conflict => reports(conflict, entry)) }
  }

  claim every conflict in result {
    if conflict.reason is :set_aside(_) { entries.any(entry => reports(conflict, entry)) }
  }

  claim has_true_left_off(result, entries, timeline)
  claim has_every_overwrite(result, entries, entries.size)
  claim has_only_true_overwrites(result, entries)
  claim has_every_reused_id(result, entries, entries.size)
  claim has_only_true_reused_ids(result, entries)

  // Both of an overwrite's values are really on the policy once their endorsements have applied.
  claim every conflict in result {
    if conflict.reason is :overwrites(overwrite) {
      leaves(entries, conflict.endorsement, overwrite.field, overwrite.value)
        and leaves(entries, overwrite.backdated, overwrite.field, overwrite.backdated_value)
    }
  }

  // Whatever else is on file, no backdated value is replaced unnoticed by an endorsement that was
  // written without knowing of it.
  claim every at, entry in entries {
    every from in 0..at {
      every field: Field {
        if instruction_in(entries[from], field) is some(backdated)
            and is_left_alone(entries, from + 1, at, field)
            and overwrite_by(entry, field, backdated) is some(overwrite) {
          any conflict in result {
            names(conflict, entry) and conflict.reason == :overwrites(overwrite)
          }
        }
      }
    }
  }

  var conflicts = List<Conflict>(), ids = IdHistory {}, instructions = Instructions {}
  for at, entry in entries {
    invariant ids.has_recorded(entries[..at]) and instructions.has_recorded(entries[..at])

    // What was set aside so far is listed.
    invariant every earlier in entries[..at] {
      if earlier.clash is not none { conflicts.any(conflict => reports(conflict, earlier)) }
    }

    invariant has_every_overwrite(conflicts, entries, at)
    invariant has_every_reused_id(conflicts, entries, at)

    // Nothing false has been listed.
    invariant has_only_true_overwrites(conflicts, entries)
      and has_only_true_reused_ids(conflicts, entries)

    if entry.clash is some(clash) {
      flag(edit conflicts, entry, [:set_aside(clash)], items_left_off(entry, timeline))
    } else {
      reused = ids.review(entry)
      flag(edit conflicts, entry, reused.map(found => Reason.reused_id(found)))
      prove has_every_reused_id(conflicts, entries, at + 1)

      overwrites = instructions.review(entry)
      flag(edit conflicts, entry, overwrites.map(found => Reason.overwrites(found)))

      // The earlier overwrites are still listed.
      prove has_every_overwrite(conflicts, entries, at)
    }
  }

  conflicts
}

// Adds a conflict of the entry's for each reason.
fn flag(edit conflicts: List<Conflict>, entry: Entry, reasons: [Reason], left_off: [Item] = []) {
  claim (old conflicts).is_prefix_of(conflicts)
  claim conflicts.size == (old conflicts).size + reasons.size
  claim every at, reason in reasons {
    added = conflicts[(old conflicts).size + at]
    names(added, entry) and added.reason == reason and added.left_off == left_off
  }

  (id, effective) = (entry.endorsement.id, entry.endorsement.effective)
  for reason in reasons {
    conflicts.push(Conflict { endorsement: id, effective, reason, left_off })
  }
}
