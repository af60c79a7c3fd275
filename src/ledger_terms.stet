// The terms in which a Ledger's claims are stated. The program calls none of them.
//
// Those that aren't spec functions have optional results, so that a proof has a value for them even
// where a version would outgrow memory.
part of ledger

// --- The order of the entries, and which they are ---

spec fn Entry.day(self) -> Int { @endorsement.effective.day_number() }

spec fn applies_before(first: Entry, second: Entry) -> Bool {
  first.day() < second.day() or (first.day() == second.day() and first.place < second.place)
}

spec fn is_in_date_order(entries: [Entry]) -> Bool {
  every i in 0..entries.size {
    every j in 0..i { entries[j].day() <= entries[i].day() }
  }
}

spec fn has_ties_by_place(entries: [Entry]) -> Bool {
  every i in 0..entries.size {
    every j in 0..i {
      if entries[j].day() == entries[i].day() { entries[j].place < entries[i].place }
    }
  }
}

spec fn were_received_in_date_order(entries: [Entry]) -> Bool {
  every first in entries {
    every second in entries {
      if first.received < second.received { first.day() <= second.day() }
    }
  }
}

// None of them is a replacement that has kept an older endorsement's place.
spec fn are_placed_as_received(entries: [Entry]) -> Bool {
  every entry in entries { entry.place == entry.received }
}

spec fn has_same_place(first: Entry, second: Entry) -> Bool {
  first.day() == second.day() and first.place == second.place
}

spec fn are_after(entries: [Entry], day: Int) -> Bool {
  every entry in entries { entry.day() > day }
}

// No date has entries on both sides of the position.
spec fn is_between_dates(entries: [Entry], at: Int) -> Bool {
  0 <= at <= entries.size and (at == 0 or are_after(entries[at..], entries[at - 1].day()))
}

spec fn have_distinct_ids(entries: [Entry]) -> Bool {
  every i in 0..entries.size {
    every j in 0..i { entries[j].endorsement.id != entries[i].endorsement.id }
  }
}

spec fn are_none_of(entries: [Entry], withdrawn: [Endorsement]) -> Bool {
  every entry in entries {
    every endorsement in withdrawn { entry.endorsement.id != endorsement.id }
  }
}

// The entries differ at most in whether they're in force.
spec fn is_same_filing(first: Entry, second: Entry) -> Bool {
  first.endorsement == second.endorsement
    and first.received == second.received
    and first.place == second.place
}

spec fn are_same_filings(first: [Entry], second: [Entry]) -> Bool {
  first.size == second.size and every at, entry in first { is_same_filing(entry, second[at]) }
}

spec fn are_among(entries: [Entry], others: [Entry]) -> Bool {
  every entry in entries {
    any other in others { is_same_filing(entry, other) }
  }
}

// --- Coverage ---

// The version has the policy's drivers, vehicles and coverages, and no others.
pub spec fn is_as_issued(version: Version, issued: Policy) -> Bool {
  (every driver in issued.drivers { version.drivers.get(driver.id) == driver })
    and (every vehicle in issued.vehicles { version.vehicles.get(vehicle.id) == vehicle })
    and (every coverage in issued.coverages { version.coverages.get(coverage.id) == coverage })
    and (every _, driver in version.drivers { issued.drivers.has(driver) })
    and (every _, vehicle in version.vehicles { issued.vehicles.has(vehicle) })
    and (every _, coverage in version.coverages { issued.coverages.has(coverage) })
}

// The version on a day, had everything been reported on time: start from the original, and take
// each endorsement up to that day, passing over any that makes no sense.
pub spec fn on_time(original: Version, entries: [Entry], day: Int) -> Version {
  last = entries.last() else return original
  before = on_time(original, entries[..entries.size - 1], day)
  if last.day() > day or not before.allows(last.endorsement.changes) { return before }
  endorsed(before, last.endorsement) else before
}

fn endorsed(version: Version, endorsement: Endorsement) -> Version? {
  proved require version.allows(endorsement.changes)

  version.with_changes_unchecked(endorsement.changes)
}

// Each day has the version that on-time reporting would give it.
spec fn follows(timeline: Timeline, original: Version, entries: [Entry]) -> Bool {
  every day in timeline.term.start.day_number()..timeline.term.end.day_number() {
    identical(timeline.in_force(day), some(on_time(original, entries, day)))
  }
}

// Each entry has a clash just when it makes no sense after those before it.
spec fn has_true_clashes(original: Version, entries: [Entry]) -> Bool {
  every at, entry in entries {
    on_time(original, entries[..at], entry.day()).is_verdict(entry.endorsement.changes, entry.clash)
  }
}

spec fn have_same_coverage(first: Timeline, second: Timeline) -> Bool {
  every day in first.term.start.day_number()..first.term.end.day_number() {
    identical(first.in_force(day), second.in_force(day))
  }
}

// --- Rates ---

fn rate_of(tables: Tables, version: Version) -> Rate? {
  tables.rate(version) catch _ { return none }
}

// Each day's rate is what the tables give for that day's version.
spec fn is_rated_by(timeline: Timeline, tables: Tables) -> Bool {
  every day in timeline.term.start.day_number()..timeline.term.end.day_number() {
    timeline.in_force(day) is some(version)
      and rate_of(tables, version) is some(rate)
      and timeline.rate_on(day) == rate.units
  }
}

// The tables have every class, coverage and limit that the entries name.
spec fn are_listed(tables: Tables, entries: [Entry]) -> Bool {
  every entry in entries {
    every change in entry.endorsement.changes { tables.lists(change) }
  }
}

// Each version that the entries lead to, one after another, is under the rate cap. `start` is left
// out, since it was judged when it came into force. A version is only rated once the next entry
// applies or the date ends, so partway through a date, the latest one is `not_yet_rated`.
spec fn have_no_rate_over_cap(
  tables: Tables,
  start: Version,
  entries: [Entry],
  day: Int,
  not_yet_rated: Version?,
) -> Bool {
  every count in 0..=entries.size {
    version = on_time(start, entries[..count], day)
    not rating.is_over_cap(tables.cents_for(version))
      or identical(version, start)
      or identical(some(version), not_yet_rated)
  }
}

// --- What a ledger would take ---

spec fn Ledger.is_new_id(self, id: Str) -> Bool {
  (every entry in @entries { entry.endorsement.id != id })
    and (every endorsement in @withdrawn { endorsement.id != id })
    and every decision in @decisions { decision.id != id }
}

// The endorsement has a date in the term, and no name that the tables lack.
spec fn Ledger.has_valid_contents(self, endorsement: Endorsement) -> Bool {
  @timeline.term.start.day_number()
      <= endorsement.effective.day_number()
      < @timeline.term.end.day_number()
    and every change in endorsement.changes { @tables.lists(change) }
}

// The endorsement isn't a repeat, and gives no cause to refuse it but perhaps the rate cap.
pub spec fn Ledger.can_endorse(self, endorsement: Endorsement) -> Bool {
  @is_new_id(endorsement.id) and @has_valid_contents(endorsement)
}

// The decision has a new id and a note, and is about an endorsement that hasn't been withdrawn.
pub spec fn Ledger.can_decide(self, id: Str, endorsement: Str, note: Str) -> Bool {
  @is_new_id(id) and note != "" and any entry in @entries { entry.endorsement.id == endorsement }
}

// The endorsement is in force, and has an open conflict.
spec fn Ledger.can_accept(self, id: Str) -> Bool {
  (any entry in @entries { entry.endorsement.id == id and entry.clash is none })
    and any conflict: Conflict { @is_open(conflict) and conflict.endorsement == id }
}

// Whether these could be the entries after the next adjustment, whichever of them are in force.
spec fn Ledger.could_file(self, entries: [Entry]) -> Bool {
  is_in_date_order(entries)
    and has_ties_by_place(entries)
    and are_listed(@tables, entries)
    and have_distinct_ids(entries)
    and are_none_of(entries, @withdrawn)
    and every entry in entries {
      entry.place <= entry.received <= @adjustments.size
        and @timeline.term.has(entry.endorsement.effective)
    }
}

// The entry is a sound one that's received now, and goes last on its date or in the other's place.
spec fn Ledger.could_replace(self, replaced: Entry, filed: Entry) -> Bool {
  @can_endorse(filed.endorsement)
    and filed.received == @adjustments.size
    and (filed.place == @adjustments.size or has_same_place(filed, replaced))
}

// --- Repeats ---

// This very endorsement is in force, set aside, withdrawn or replaced.
spec fn Ledger.has_on_file(self, endorsement: Endorsement) -> Bool {
  (any entry in @entries { entry.endorsement == endorsement }) or @withdrawn.has(endorsement)
}

// It's on file, and didn't get there as a replacement, so sending it now would be a repeat.
pub spec fn Ledger.was_sent(self, endorsement: Endorsement) -> Bool {
  @has_on_file(endorsement) and every decision in @decisions { decision.id != endorsement.id }
}

// The same endorsements would be repeats in both.
spec fn Ledger.has_same_repeats(self, other: Ledger) -> Bool {
  every endorsement: Endorsement { @was_sent(endorsement) == other.was_sent(endorsement) }
}

// --- What a call has done ---

// The tables and the policy as issued are the same in both.
spec fn Ledger.has_same_basis(self, other: Ledger) -> Bool {
  identical(@original, other.original)
    and @original_premium == other.original_premium
    and identical(@tables, other.tables)
    and @timeline.term == other.timeline.term
}

// There's one more adjustment than before, under this id, and the others are as they were.
spec fn Ledger.has_billed(self, before: Ledger, id: Str, adjustment: Adjustment) -> Bool {
  @adjustments == before.adjustments + [adjustment] and adjustment.endorsement == id
}

// There's one more decision than before, which has the conflicts that its endorsement had open.
spec fn Ledger.has_recorded(
  self,
  before: Ledger,
  id: Str,
  action: Action,
  endorsement: Str,
  note: Str,
) -> Bool {
  decision = @decisions.last() else return false
  @decisions == before.decisions + [decision]
    and decision.id == id
    and decision.action == action
    and decision.endorsement == endorsement
    and decision.note == note
    and every conflict: Conflict {
      decision.conflicts.has(conflict)
        == (before.is_open(conflict) and conflict.endorsement == endorsement)
    }
}

// The endorsement with this id has moved to the withdrawn ones, and every other is still an entry.
spec fn Ledger.has_withdrawn(self, before: Ledger, id: Str) -> Bool {
  every entry in before.entries {
    if entry.endorsement.id == id {
      @withdrawn == before.withdrawn + [entry.endorsement]
    } else {
      any kept in @entries { is_same_filing(kept, entry) }
    }
  }
}

// The entry with this id has the other endorsement's date and changes.
spec fn Ledger.has_twin(self, id: Str, other: Endorsement) -> Bool {
  any entry in @entries {
    entry.endorsement.id == id and are_twins(entry.endorsement, other)
  }
}

spec fn are_twins(first: Endorsement, second: Endorsement) -> Bool {
  first.effective == second.effective and first.changes == second.changes
}

// --- Conflicts ---

// The entries have this conflict, and no underwriter has accepted it.
spec fn Ledger.is_open(self, conflict: Conflict) -> Bool {
  conflicts.find(@entries, @timeline).has(conflict) and not was_accepted(@decisions, conflict)
}

spec fn was_accepted(decisions: [Decision], conflict: Conflict) -> Bool {
  any decision in decisions {
    decision.action is :accepts and decision.conflicts.has(conflict)
  }
}

spec fn have_accepted_nothing_set_aside(decisions: [Decision]) -> Bool {
  every decision in decisions {
    every conflict in decision.conflicts {
      if decision.action is :accepts { conflict.reason is not :set_aside(_) }
    }
  }
}

// Both are in force, and the entry refers to a vehicle or driver that `backdated` had removed by
// then, though that wasn't yet known.
spec fn missed_removal(entry: Entry, backdated: Entry, item: Item) -> Bool {
  entry.clash is none
    and backdated.clash is none
    and applies_before(backdated, entry)
    and backdated.received > entry.received
    and policy.relies_on(entry.endorsement.changes, item)
    and policy.frees_id(backdated.endorsement.changes, item)
}
