// Where an endorsement goes among a ledger's entries.
part of ledger

// An endorsement that is received now, and goes last on its date.
fn Ledger.new_entry(self, endorsement: Endorsement) -> Entry {
  claim result.endorsement == endorsement
  claim result.received == @adjustments.size and result.place == @adjustments.size

  Entry { endorsement, received: @adjustments.size, place: @adjustments.size, clash: none }
}

// The position of the first entry that takes effect on the date or later.
fn first_from(entries: [Entry], date: Date) -> Int {
  entries.partition_point(entry => entry.endorsement.effective.is_before(date))
}

// Where an endorsement with this date is filed, after any others of its date.
fn first_after(entries: [Entry], date: Date) -> Int {
  entries.partition_point(entry => not entry.endorsement.effective.is_after(date))
}
