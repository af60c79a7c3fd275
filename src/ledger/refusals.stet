// Why a ledger refuses a policy, an endorsement or a decision, and the checks that find out.
part of ledger

// A mistake in the input. Unlike a conflict, it isn't kept for an underwriter.
pub type Refusal =
  | invalid_policy(Clash)
  | unrated(Unrated)
  | outside_term(Date)
  | duplicate_id
  | id_of_decision
  | no_note
  | unknown_endorsement(Text)
  | already_withdrawn(Text)
  | not_in_force(Text)
  | no_open_conflict(Text)

Refusal is Shown {
  fn text(self) -> Text {
    match self {
      :invalid_policy(clash) => "{clash}"
      :unrated(unrated) => "{unrated}"
      :outside_term(date) => "{date} is outside the term"
      :duplicate_id => "an earlier endorsement has the same id"
      :id_of_decision => "an earlier decision has the same id"
      :no_note => "its note is missing or empty"
      :unknown_endorsement(id) => "no endorsement {id} has been received"
      :already_withdrawn(id) => "endorsement {id} has already been withdrawn or replaced"
      :not_in_force(id) => "endorsement {id} is set aside, so it can't be accepted"
      :no_open_conflict(id) => "endorsement {id} has no open conflict"
    }
  }
}

// What an id has been used for. A replacement's counts as an endorsement's.
type IdUse = unused | endorsement | decision

fn Ledger.use_of(self, id: Str) -> IdUse {
  claim (result is :unused) == @is_new_id(id)
  claim every endorsement: Endorsement {
    if endorsement.id == id and @has_on_file(endorsement) { result is :endorsement }
  }

  if @entries.any(entry => entry.endorsement.id == id) or @is_withdrawn(id) { return :endorsement }
  if @decisions.any(decision => decision.id == id) { :decision } else { :unused }
}

fn check_unused(id_use: IdUse) fails Refusal {
  claim succeeds == (id_use is :unused)
  claim if id_use is :endorsement { fails :duplicate_id }
  claim never fails :unrated(:too_large)

  match id_use {
    :unused => {}
    :endorsement => fail :duplicate_id
    :decision => fail :id_of_decision
  }
}

// Checks an endorsement's date and changes, but not its id.
fn Ledger.check_contents(self, endorsement: Endorsement) fails Refusal {
  claim succeeds == @has_valid_contents(endorsement)
  claim never fails :unrated(:too_large)

  if not @timeline.term.has(endorsement.effective) { fail :outside_term(endorsement.effective) }
  check_rated(@tables, endorsement.changes)
}

// Returns the position of the entry that's decided on.
fn Ledger.check_decision(self, id: Str, endorsement: Str, note: Str) -> Int fails Refusal {
  claim succeeds == @can_decide(id, endorsement, note)
  claim if succeeds {
    0 <= result < @entries.size and @entries[result].endorsement.id == endorsement
  }

  claim never fails :unrated(:too_large)

  check_unused(@use_of(id))
  if note.is_empty() { fail :no_note }
  if @is_withdrawn(endorsement) { fail :already_withdrawn(endorsement) }
  @entries.find_where(entry => entry.endorsement.id == endorsement)
    else fail :unknown_endorsement(endorsement)
}

// It takes more than the id to match, since skipping a different endorsement would silently drop
// it. A replacement is on file too, but its id is a decision's.
fn Ledger.is_repeat(self, endorsement: Endorsement) -> Bool {
  claim result == @was_sent(endorsement)

  (@entries.any(entry => entry.endorsement == endorsement) or @withdrawn.has(endorsement))
    and not @decisions.any(decision => decision.id == endorsement.id)
}

fn Ledger.is_withdrawn(self, id: Str) -> Bool {
  @withdrawn.any(endorsement => endorsement.id == id)
}

fn check_rated(tables: Tables, changes: [Change]) fails Refusal {
  claim succeeds == every change in changes { tables.lists(change) }
  claim never fails :unrated(:too_large)

  for change in changes {
    tables.check(change) catch unrated { fail :unrated(unrated) }
  }
}

fn rated(tables: Tables, version: Version) -> Rate fails Refusal {
  tables.rate(version) catch unrated { fail :unrated(unrated) }
}
