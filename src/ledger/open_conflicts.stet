// Which of a ledger's conflicts are open, and which an underwriter has accepted.
part of ledger

// The conflicts that the entries have, whether they're open or accepted.
fn Ledger.all_conflicts(self) -> List<Conflict> {
  // This carries `find`'s claims on to the report.
  claim result == conflicts.find(@entries, @timeline)
  claim every entry in @entries {
    if entry.clash is not none {
      any conflict in result { conflicts.reports(conflict, entry) }
    }
  }

  // No endorsement is applied without a conflict to a vehicle or driver that a backdated one
  // removed, whatever has been added since.
  claim every entry in @entries {
    every backdated in @entries {
      every item: Item {
        if missed_removal(entry, backdated, item) {
          any conflict in result {
            conflicts.names(conflict, entry)
              and conflict.reason is :reused_id(reused)
              and reused.item == item
          }
        }
      }
    }
  }

  // A reused id is only listed for a backdated removal that's in force, so never if nothing was
  // reported late or replaced.
  claim every conflict in result {
    if conflict.reason is :reused_id(reused) {
      any entry in @entries {
        conflicts.names(conflict, entry) and any backdated in @entries {
          backdated.endorsement.id == reused.backdated
            and missed_removal(entry, backdated, reused.item)
        }
      }
    }
  }

  claim if were_received_in_date_order(@entries) and are_placed_as_received(@entries) {
    every conflict in result { conflict.reason is not :reused_id(_) }
  }

  conflicts.find(@entries, @timeline)
}

fn without_accepted(found: [Conflict], decisions: [Decision]) -> List<Conflict> {
  claim every conflict: Conflict {
    result.has(conflict) == (found.has(conflict) and not was_accepted(decisions, conflict))
  }

  claim if decisions.is_empty() { result == found }
  claim if have_accepted_nothing_set_aside(decisions) {
    every conflict in found {
      if conflict.reason is :set_aside(_) { result.has(conflict) }
    }
  }

  accepted = accepted_in(decisions)
  found.filter(conflict => not accepted.has(conflict))
}

fn accepted_in(decisions: [Decision]) -> Set<Conflict> {
  claim every conflict: Conflict { result.has(conflict) == was_accepted(decisions, conflict) }

  var accepted = Set<Conflict>()
  for decision in decisions {
    if decision.action is :accepts { accepted.extend(decision.conflicts) }
  }

  accepted
}

// The record of a decision that is about to take effect.
fn Ledger.decision(self, id: Str, action: Action, endorsement: Str, note: Str) -> Decision {
  conflicts = @conflicts().filter(conflict => conflict.endorsement == endorsement)
  Decision { id, action, endorsement, note, conflicts }
}
