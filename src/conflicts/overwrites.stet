// Finds where an endorsement undoes a value that a backdated one set.
part of conflicts

// What one endorsement sets a field to.
type Instruction { endorsement: Text, received: Int, value: Text }

// Of the instructions so far, each field has one that took effect last and one that was received
// last.
type Instructions { last: Map<Field, Instruction> = Map(), newest: Map<Field, Instruction> = Map() }

// Records what the entry sets, and returns where that goes against a newer instruction: the one
// that it replaces, or else the newest.
fn Instructions.review(edit self, entry: Entry) -> List<Overwrite> {
  proved require entry.clash is none
  claim every field: Field {
    @last.get(field) == (instruction_in(entry, field) else (old @last).get(field))
  }

  claim every field: Field {
    @newest.get(field) == newer((old @newest).get(field), instruction_in(entry, field))
  }

  claim every field: Field {
    if overwrite_of_either(entry, field, (old @last).get(field), (old @newest).get(field))
        is some(overwrite) {
      result.has(overwrite)
    }
  }

  claim every overwrite in result {
    field = overwrite.field
    overwrite_of_either(entry, field, (old @last).get(field), (old @newest).get(field)) == overwrite
  }

  values = values_set_by(entry.endorsement.changes)
  var overwrites = List<Overwrite>()
  for field, value in values {
    own = Instruction { endorsement: entry.endorsement.id, received: entry.received, value }
    found =
      own.overwrite_of(field, @last.get(field)) else own.overwrite_of(field, @newest.get(field))
    if found is some(overwrite) { overwrites.push(overwrite) }
    if not (@newest.get(field) is some(other) and other.received > own.received) {
      @newest[field] = own
    }

    @last[field] = own
  }

  overwrites
}

fn Instruction.overwrite_of(self, field: Field, earlier: read Instruction?) -> Overwrite? {
  other = try earlier
  if other.received <= @received or other.value == @value { return none }
  Overwrite { field, value: @value, backdated: other.endorsement, backdated_value: other.value }
}

// A value that the same endorsement goes on to replace or remove is never in force.
fn values_set_by(changes: [Change]) -> Map<Field, Text> {
  claim every field: Field { result.get(field) == last_set(changes, field) }

  var values = Map<Field, Text>()
  for change in changes { record_change(edit values, change) }

  values
}

fn record_change(edit values: Map<Field, Text>, change: Change) {
  claim every field: Field {
    values.get(field) == policy.changed_value((old values).get(field), change, field)
  }

  for (field, value) in change.fields_set() { values[field] = value }
  for field in change.fields_removed() { values.swap_remove(field) }
}
