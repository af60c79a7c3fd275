// Where an endorsement goes among a ledger's entries, and how one is taken out.
part of ledger

// An endorsement that is received now, and goes last on its date.
fn Ledger.new_entry(self, endorsement: Endorsement) -> Entry {
  claim result.endorsement == endorsement
  claim result.received == @adjustments.size and result.place == @adjustments.size

  Entry { endorsement, received: @adjustments.size, place: @adjustments.size, clash: none }
}

// A replacement is received now too. If it keeps the date, it keeps the old one's place, and
// otherwise it goes last on its new date.
fn Ledger.replacement_entry(self, replaced: Entry, replacement: Endorsement) -> Entry {
  now = @adjustments.size
  place = if replacement.effective == replaced.endorsement.effective { replaced.place } else { now }
  Entry { endorsement: replacement, received: now, place, clash: none }
}

// Withdraws the entry at `target` and files any replacement, in one step that's billed under the
// decision's id.
fn Ledger.take_out(
  edit self,
  target: Int,
  take decision: Decision,
  take replacement: Entry?,
) -> Adjustment fails Refusal {
  proved require 0 <= target < @entries.size and decision.action is not :accepts
  proved require if replacement is some(filed) { @could_replace(@entries[target], filed) }
  claim if fails { identical(self, old self) }
  claim succeeds or fails :unrated(:too_large)
  claim if fails :unrated(:too_large) { apply_one_date failed _ }
  claim @has_same_basis(old self)
  claim if succeeds { @has_billed(old self, (old decision).id, result) }
  claim if succeeds { result.repricings == (old @timeline).repricings(@timeline) }
  claim if succeeds { @decisions == old @decisions + [old decision] }

  // It stays on file, and the entries are just the others and any replacement.
  claim if succeeds {
    @has_withdrawn(old self, (old @entries)[target].endorsement.id)
  }

  claim if succeeds {
    @withdrawn == old @withdrawn + [(old @entries)[target].endorsement]
  }

  claim if succeeds and old replacement is none {
    @entries.size == (old @entries).size - 1 and are_among(@entries, old @entries)
  }

  claim if succeeds and old replacement is some(filed) {
    @entries.size == (old @entries).size
      and are_among([filed], @entries)
      and are_among(@entries, old @entries + [filed])
  }

  claim if succeeds
      and old replacement is some(filed)
      and has_same_place(filed, (old @entries)[target]) {
    are_same_filings(@entries, (old @entries).with_item_at(target, filed))
  }

  withdrawn = copy @entries[target].endorsement

  // Its whole date is lifted off, so that no stretch starts there on its account.
  var at = first_from(@entries, withdrawn.effective)
  if replacement is some(filed) {
    at = min(at, first_from(@entries, filed.endorsement.effective))
  }

  var pending = @entries[at..target] + @entries[target + 1..]
  spec var position = pending.size  // where any replacement goes, for the proof below
  if take replacement is some(filed) {
    spec position = position_for(pending, filed)
    pending.insert(position_for(pending, filed), filed)
  }

  adjustment = @refile(decision.id, at, pending)
  prove every i, entry in old @entries {
    closed_up = if i < target { i } else { i - 1 }
    moved = if closed_up < at + position { closed_up } else { closed_up + 1 }
    if i != target { is_same_filing(@entries[moved], entry) }
  }

  @withdrawn.push(withdrawn)
  @decisions.push(decision)
  adjustment
}

// Where an entry goes: by its date, and within that date by its place.
fn position_for(entries: [Entry], filed: Entry) -> Int {
  proved require is_in_date_order(entries) and has_ties_by_place(entries)
  claim 0 <= result <= entries.size
  claim every at, entry in entries { applies_before(entry, filed) == (at < result) }

  date = filed.endorsement.effective
  entries.partition_point(entry => {
    entry.endorsement.effective.is_before(date)
      or (entry.endorsement.effective == date and entry.place < filed.place)
  })
}

// The position of the first entry that takes effect on the date or later.
fn first_from(entries: [Entry], date: Date) -> Int {
  entries.partition_point(entry => entry.endorsement.effective.is_before(date))
}

// The position of the first entry that takes effect after the date.
fn first_after(entries: [Entry], date: Date) -> Int {
  entries.partition_point(entry => not entry.endorsement.effective.is_after(date))
}
