// What a ledger bills for each endorsement or decision.
part of ledger

// What came of receiving one endorsement or decision. A negative amount is a refund.
pub data Adjustment {
  endorsement: Text,  // its id, even if it's a decision
  amount: Money,
  repricings: List<Repricing>,
  set_aside: List<Text>,  // endorsements that it took out of force, or itself if it never applied
  restored: List<Text>,   // endorsements that had been set aside, and make sense again
}

fn Adjustment.of(
  endorsement: Str,
  take repricings: List<Repricing>,
  lifted: [Entry],
  reapplied: [Entry],
) -> Adjustment {
  were_aside = Set.of(ids_where(lifted, entry => entry.clash is not none))
  Adjustment {
    endorsement,
    amount: repricings.sum(repricing => repricing.amount),
    repricings,
    set_aside: ids_where(
      reapplied,
      entry => entry.clash is not none and not were_aside.has(entry.endorsement.id),
    ),
    restored: ids_where(
      reapplied,
      entry => entry.clash is none and were_aside.has(entry.endorsement.id),
    ),
  }
}

fn Adjustment.zero(id: Str) -> Adjustment {
  Adjustment { endorsement: id, amount: 0, repricings: [], set_aside: [], restored: [] }
}

fn ids_where(entries: [Entry], is_wanted: fn(Entry) -> Bool) -> List<Text> {
  entries.filter_map(entry => if is_wanted(entry) { entry.endorsement.id } else { none })
}
