// What an underwriter has to settle.
import json { Json }
import time { Date }
import ./ledger { Entry }
import ./policy { Change, Clash, Field, Version }

part conflicts_terms

pub data Conflict is Json { endorsement: Text, effective: Date, reason: Reason }

pub type Reason =
  | set_aside(Clash)       // It couldn't be applied, and none of it is in force.
  | overwrites(Overwrite)  // It's in force, and undoes part of a backdated endorsement.

// `backdated` takes effect earlier but was received later, so the endorsement that overwrites it
// was written without knowing of it.
pub data Overwrite { field: Field, value: Text, backdated: Text, backdated_value: Text }

Reason is Json

Reason is Shown {
  fn text(self) -> Text {
    match self {
      :set_aside(clash) => "set aside, because {clash}"
      :overwrites(clash) => "applied, but it sets {clash.field} to {clash.value} "
        + "where backdated {clash.backdated} set it to {clash.backdated_value}"
    }
  }
}

// What one endorsement sets a field to.
type Instruction { endorsement: Text, received: Int, value: Text }

// The entries are in date order, and so is the result.
pub fn find(entries: [Entry]) -> List<Conflict> {
  // An endorsement is listed as set aside if and only if it's out of force.
  claim every entry in entries {
    if entry.clash is not none { result.any(conflict => reports(conflict, entry)) }
  }

  claim every conflict in result {
    if conflict.reason is :set_aside(_) { entries.any(entry => reports(conflict, entry)) }
  }

  claim has_every_overwrite(result, entries, entries.size)
  claim has_only_true_overwrites(result, entries)

  // Both of an overwrite's values are really on the policy once their endorsements have applied.
  claim every conflict in result {
    if conflict.reason is :overwrites(overwrite) {
      leaves(entries, conflict.endorsement, overwrite.field, overwrite.value)
        and leaves(entries, overwrite.backdated, overwrite.field, overwrite.backdated_value)
    }
  }

  // Whatever else is on file, no backdated value is replaced unnoticed by an endorsement that was
  // written without knowing of it.
  claim every at, entry in entries {
    every from in 0..at {
      every field: Field {
        if instruction_in(entries[from], field) is some(backdated)
            and is_left_alone(entries, from + 1, at, field)
            and overwrite_by(entry, field, backdated) is some(overwrite) {
          any conflict in result {
            names(conflict, entry) and conflict.reason == :overwrites(overwrite)
          }
        }
      }
    }
  }

  // Of the instructions so far, each field has one that took effect last and one that was received
  // last.
  var last = Map<Field, Instruction>(), newest = Map<Field, Instruction>()
  var conflicts = List<Conflict>()
  for at, entry in entries {
    invariant every field: Field { last.get(field) == last_instruction(entries[..at], field) }
    invariant every field: Field {
      newest.get(field) == newest_instruction(entries[..at], field)
    }

    // What was set aside so far is listed.
    invariant every earlier in entries[..at] {
      if earlier.clash is not none { conflicts.any(conflict => reports(conflict, earlier)) }
    }

    invariant has_every_overwrite(conflicts, entries, at)

    // Nothing false has been listed.
    invariant has_only_true_overwrites(conflicts, entries)

    (id, effective) = (entry.endorsement.id, entry.endorsement.effective)
    if entry.clash is some(clash) {
      conflicts.push(Conflict { endorsement: id, effective, reason: :set_aside(clash) })
    } else {
      spec before = conflicts
      overwrites = record_instructions(edit last, edit newest, entry)
      for done, overwrite in overwrites {
        invariant before.is_prefix_of(conflicts) and conflicts.size == before.size + done
        invariant every i in 0..done {
          names(conflicts[before.size + i], entry)
            and conflicts[before.size + i].reason == :overwrites(overwrites[i])
        }

        conflicts.push(Conflict { endorsement: id, effective, reason: :overwrites(overwrite) })
      }

      // The earlier overwrites are still listed.
      prove has_every_overwrite(conflicts, entries, at)
    }
  }

  conflicts
}

// Records what the entry sets, and returns where that goes against a newer instruction: the one
// that it replaces, or else the newest.
fn record_instructions(
  edit last: Map<Field, Instruction>,
  edit newest: Map<Field, Instruction>,
  entry: Entry,
) -> List<Overwrite> {
  proved require entry.clash is none
  claim every field: Field {
    last.get(field) == (instruction_in(entry, field) else (old last).get(field))
  }

  claim every field: Field {
    newest.get(field) == newer((old newest).get(field), instruction_in(entry, field))
  }

  claim every field: Field {
    if overwrite_of_either(entry, field, (old last).get(field), (old newest).get(field))
        is some(overwrite) {
      result.has(overwrite)
    }
  }

  claim every overwrite in result {
    field = overwrite.field
    overwrite_of_either(entry, field, (old last).get(field), (old newest).get(field)) == overwrite
  }

  values = values_set_by(entry.endorsement.changes)
  var overwrites = List<Overwrite>()
  for field, value in values {
    own = Instruction { endorsement: entry.endorsement.id, received: entry.received, value }
    found = own.overwrite_of(field, last.get(field)) else own.overwrite_of(field, newest.get(field))
    if found is some(overwrite) { overwrites.push(overwrite) }
    if not (newest.get(field) is some(other) and other.received > own.received) {
      newest[field] = own
    }

    last[field] = own
  }

  overwrites
}

fn Instruction.overwrite_of(self, field: Field, earlier: read Instruction?) -> Overwrite? {
  other = try earlier
  if other.received <= @received or other.value == @value { return none }
  Overwrite { field, value: @value, backdated: other.endorsement, backdated_value: other.value }
}

// A value that the same endorsement goes on to replace or remove is never in force.
fn values_set_by(changes: [Change]) -> Map<Field, Text> {
  claim every field: Field { result.get(field) == last_set(changes, field) }

  var values = Map<Field, Text>()
  for change in changes { record_change(edit values, change) }

  values
}

fn record_change(edit values: Map<Field, Text>, change: Change) {
  claim every field: Field {
    values.get(field) == policy.changed_value((old values).get(field), change, field)
  }

  for (field, value) in fields_set_by(change) { values[field] = value }
  for field in fields_removed_by(change) { values.swap_remove(field) }
}

fn fields_set_by(change: Change) -> List<(Field, Text)> {
  match change {
    :add_vehicle(new) => [
      (:vehicle_class(new.id), new.class),
      (:vehicle_driver(new.id), new.driver),
    ]
    :reclassify_vehicle(new) => [(:vehicle_class(new.id), new.class)]
    :assign_driver(assignment) => [(:vehicle_driver(assignment.vehicle), assignment.driver)]
    :add_driver(new) => [(:driver_class(new.id), new.class)]
    :reclassify_driver(new) => [(:driver_class(new.id), new.class)]
    :add_coverage(coverage) | :set_limit(coverage) => [(:limit(coverage.id), coverage.limit)]
    :remove_vehicle(_) | :remove_driver(_) | :remove_coverage(_) => []
  }
}

fn fields_removed_by(change: Change) -> List<Field> {
  match change {
    :remove_vehicle(id) => [:vehicle_class(id), :vehicle_driver(id)]
    :remove_driver(id) => [:driver_class(id)]
    :remove_coverage(id) => [:limit(id)]
    else => []
  }
}
