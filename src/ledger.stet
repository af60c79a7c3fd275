// The heart of the library: a policy, every endorsement to it, and what has been billed. This file
// has the public calls and what they promise. The steps that they take are in ledger/.
import time { Date }
import ./conflicts { Conflict }
import ./decision { Action, Decision }
import ./period { Period }
import ./policy { Change, Clash, Coverage, Driver, Field, Item, Roster, Vehicle, Version }
import ./rating { Money, Rate, Tables, Unrated }
import ./timeline { Repricing, Timeline }

part ledger/adjustments, ledger/filing, ledger/open_conflicts, ledger/reapplying, ledger/refusals
part ledger_terms, proofs/ledger

// The policy as it was first issued.
pub data Policy {
  term: Period,
  drivers: List<Driver>,
  vehicles: List<Vehicle>,
  coverages: List<Coverage>,
}

// The changes apply in order from the start of the effective date, either all of them or none.
pub data Endorsement { id: Text, effective: Date, changes: List<Change> }

// An endorsement that hasn't been withdrawn. It's in force unless it has a clash.
pub data Entry {
  endorsement: Endorsement,
  received: Int,  // how many endorsements and decisions were received before it
  place: Int,     // the same, except that a replacement which keeps the date has the old one's
  clash: Clash?,
}

pub type Ledger {
  tables: Tables,
  dearest_premium: Rate?,  // kept so that a small policy needn't be rated to judge the rate cap
  pub readonly original: Version,
  pub readonly original_premium: Money,
  pub readonly timeline: Timeline,
  pub readonly entries: List<Entry>,           // by effective date, and within a date by place
  pub readonly withdrawn: List<Endorsement>,   // on file, but never to apply again
  pub readonly decisions: List<Decision>,      // as received
  pub readonly adjustments: List<Adjustment>,  // one for each endorsement or decision, as received
}
  claim is_in_date_order(@entries)
  claim has_ties_by_place(@entries)
  claim every entry in @entries { entry.place <= entry.received < @adjustments.size }
  claim every entry in @entries { @timeline.term.has(entry.endorsement.effective) }
  claim follows(@timeline, @original, @entries)
  claim has_true_clashes(@original, @entries)
  claim is_rated_by(@timeline, @tables)
  claim rate_of(@tables, @original) is some(rate) and rate.units == @original_premium.units
  claim if @dearest_premium is some(most) { @tables.has_no_premium_above(most.units) }
  claim @tables.lists_version(@original) and are_listed(@tables, @entries)

  // An id means one endorsement, so one that has been withdrawn never applies again.
  claim have_distinct_ids(@entries) and are_none_of(@entries, @withdrawn)

  claim have_accepted_nothing_set_aside(@decisions)

  // What has been billed is the timeline's price, to the cent.
  claim @original_premium.units + @adjustments.sum(adjustment => adjustment.amount.units)
    == @timeline.cents_due()

pub fn Ledger.new(take tables: Tables, issued: Policy) -> Ledger fails Refusal {
  claim if succeeds {
    result.timeline.term == issued.term and is_as_issued(result.original, issued)
  }

  claim if succeeds { identical(result.tables, old tables) }
  claim if succeeds { result.entries.is_empty() and result.adjustments.is_empty() }
  claim if succeeds { result.withdrawn.is_empty() and result.decisions.is_empty() }
  claim if succeeds {
    result.original_premium.units == result.tables.cents_for(result.original)
  }

  changes = issued.as_changes()
  check_rated(tables, changes)
  version = Version.empty().with_changes(changes) catch clash { fail :invalid_policy(clash) }
  proof issuing(issued, changes, version)
  proof changes_stay_listed(tables, Version.empty(), changes)
  rate = rated(tables, version)
  timeline = Timeline.new(issued.term, version, rate)
  Ledger {
    dearest_premium: tables.dearest_premium(),
    tables,
    original: version,
    original_premium: timeline.price(),
    timeline,
    entries: [],
    withdrawn: [],
    decisions: [],
    adjustments: [],
  }
}

// Files an endorsement beneath any that take effect later, reapplies those, and bills the
// difference. A repeat changes nothing, and gets an adjustment of zero that isn't recorded.
pub fn Ledger.endorse(edit self, endorsement: Endorsement) -> Adjustment fails Refusal {
  spec day = endorsement.effective.day_number()
  spec is_repeat = (old self).was_sent(endorsement)
  claim if fails { identical(self, old self) }
  claim @has_same_basis(old self)
  claim @withdrawn == old @withdrawn and @decisions == old @decisions
  claim if succeeds and not is_repeat { @has_billed(old self, endorsement.id, result) }
  claim if succeeds and not is_repeat { result.repricings == (old @timeline).repricings(@timeline) }

  // A repeat is skipped, and whatever is filed is a repeat from then on.
  claim if is_repeat {
    succeeds
      and identical(self, old self)
      and result == Adjustment {
        endorsement: endorsement.id,
        amount: 0,
        repricings: [],
        set_aside: [],
        restored: [],
      }
  }

  claim if succeeds {
    every other: Endorsement {
      @was_sent(other) == ((old self).was_sent(other) or other == endorsement)
    }
  }

  // Whatever is sent under a used id, nothing is billed, brought back or moved.
  claim if not (old self).is_new_id(endorsement.id) {
    identical(self, old self) and (fails or result.amount.units == 0)
  }

  // Nothing is silently dropped: unless the caller is told, this very endorsement is on file.
  claim fails or @has_on_file(endorsement)

  // A mistake is always refused. Anything else is accepted, unless it would lead to a premium that
  // is too large.
  claim if not is_repeat and not (old self).can_endorse(endorsement) { fails }
  claim if (old self).can_endorse(endorsement) { succeeds or fails :unrated(:too_large) }
  claim if fails :unrated(:too_large) { apply_one_date failed _ }

  // It's filed after all that take effect by its date, and every other endorsement is kept.
  claim if succeeds and not is_repeat { @entries.size == (old @entries).size + 1 }
  claim if succeeds and not is_repeat {
    @entries.any(entry => is_same_filing(entry, (old self).new_entry(endorsement)))
  }

  claim if succeeds and not is_repeat {
    every at, entry in old @entries {
      is_same_filing(@entries[if entry.day() <= day { at } else { at + 1 }], entry)
    }
  }

  // The days before it keep their coverage.
  claim every earlier in @timeline.term.start.day_number()..day {
    identical(@timeline.in_force(earlier), (old @timeline).in_force(earlier))
  }

  // Only a used id can be a repeat, so a new one is spared the search.
  id_use = @use_of(endorsement.id)
  if id_use is :endorsement and @is_repeat(endorsement) { return Adjustment.zero(endorsement.id) }

  check_unused(id_use)
  @check_contents(endorsement)

  at = first_after(@entries, endorsement.effective)
  var pending: List<Entry> = [@new_entry(endorsement)]
  pending.extend(@entries[at..])
  @refile(endorsement.id, at, pending)
}

// Takes an endorsement back, as if it had never been received, and bills the difference under `id`.
pub fn Ledger.withdraw(edit self, id: Str, endorsement: Str, note: Str) -> Adjustment
    fails Refusal {
  claim if fails { identical(self, old self) }
  claim @has_same_basis(old self)
  claim if succeeds { @has_billed(old self, id, result) }
  claim if succeeds { result.repricings == (old @timeline).repricings(@timeline) }
  claim if succeeds { @has_recorded(old self, id, :withdraws, endorsement, note) }
  claim @has_same_repeats(old self)

  claim if not (old self).can_decide(id, endorsement, note) { fails }
  claim if (old self).can_decide(id, endorsement, note) { succeeds or fails :unrated(:too_large) }
  claim if fails :unrated(:too_large) { apply_one_date failed _ }

  // It stays on file, and the entries are just the others.
  claim if succeeds { @has_withdrawn(old self, endorsement) }
  claim if succeeds { @entries.size == (old @entries).size - 1 }
  claim if succeeds { are_among(@entries, old @entries) }

  target = @check_decision(id, endorsement, note)
  @take_out(target, @decision(id, :withdraws, endorsement, note), replacement: none)
}

// Withdraws an endorsement and files another in one step, which is billed under the new one's id.
// If that keeps the date, it keeps the old one's place too.
pub fn Ledger.replace(
  edit self,
  endorsement: Str,
  replacement: Endorsement,
  note: Str,
) -> Adjustment fails Refusal {
  spec is_sound =
    (old self).can_decide(replacement.id, endorsement, note) and (old self).can_endorse(replacement)
  claim if fails { identical(self, old self) }
  claim @has_same_basis(old self)
  claim if succeeds { @has_billed(old self, replacement.id, result) }
  claim if succeeds { result.repricings == (old @timeline).repricings(@timeline) }
  claim if succeeds {
    @has_recorded(old self, replacement.id, :replaces, endorsement, note)
  }

  claim @has_same_repeats(old self)

  claim if not is_sound { fails }
  claim if is_sound { succeeds or fails :unrated(:too_large) }
  claim if fails :unrated(:too_large) { apply_one_date failed _ }

  // The old one stays on file, and the entries are just the others and the new one, received now.
  claim if succeeds { @has_withdrawn(old self, endorsement) }
  claim if succeeds { @entries.size == (old @entries).size }
  claim every replaced in old @entries {
    if succeeds and replaced.endorsement.id == endorsement {
      now = (old @adjustments).size
      place = if replaced.day() == replacement.effective.day_number() {
        replaced.place
      } else {
        now
      }

      filed = Entry { endorsement: replacement, received: now, place, clash: none }
      are_among([filed], @entries) and are_among(@entries, old @entries + [filed])
    }
  }

  // A replacement that corrects nothing disturbs nothing.
  claim if succeeds and (old self).has_twin(endorsement, replacement) {
    have_same_coverage(@timeline, old @timeline) and result.amount.units == 0
  }

  target = @check_decision(replacement.id, endorsement, note)
  @check_contents(replacement)
  decision = @decision(replacement.id, :replaces, endorsement, note)
  adjustment = @take_out(target, decision, @replacement_entry(@entries[target], replacement))
  prove if (old self).has_twin(endorsement, replacement) {
    have_same_coverage(@timeline, old @timeline)
      and @timeline.cents_due() == (old @timeline).cents_due()
  } by {
    twins_agree(@original, @entries, old @entries)
    timeline.same_rates_accrue(@timeline, old @timeline, @timeline.term.end.day_number())
  }

  adjustment
}

// Settles the conflicts that an endorsement in force has open now, and no others.
pub fn Ledger.accept(edit self, id: Str, endorsement: Str, note: Str) -> Adjustment fails Refusal {
  claim if fails { identical(self, old self) }
  claim identical(self, Ledger { ..old self, decisions: @decisions, adjustments: @adjustments })
  claim if succeeds {
    @has_billed(old self, id, result) and result.amount.units == 0
  }

  claim if succeeds {
    result.repricings.is_empty() and result.set_aside.is_empty() and result.restored.is_empty()
  }

  claim if succeeds { @has_recorded(old self, id, :accepts, endorsement, note) }
  claim @has_same_repeats(old self)
  claim succeeds
    == ((old self).can_decide(id, endorsement, note) and (old self).can_accept(endorsement))

  claim if succeeds {
    every conflict: Conflict {
      @is_open(conflict) == ((old self).is_open(conflict) and conflict.endorsement != endorsement)
    }
  }

  target = @check_decision(id, endorsement, note)
  if @entries[target].clash is not none { fail :not_in_force(endorsement) }
  decision = @decision(id, :accepts, endorsement, note)
  if decision.conflicts.is_empty() { fail :no_open_conflict(endorsement) }

  adjustment = Adjustment.zero(id)
  @decisions.push(decision)
  @adjustments.push(adjustment)
  adjustment
}

// The conflicts that are open.
pub fn Ledger.conflicts(self) -> List<Conflict> {
  // No conflict is hidden unless an underwriter accepted that very conflict.
  claim every conflict: Conflict { result.has(conflict) == @is_open(conflict) }
  claim if @decisions.is_empty() { result == @all_conflicts() }

  // Whatever has been decided, an endorsement that isn't in force is never out of sight.
  claim every entry in @entries {
    if entry.clash is not none {
      any conflict in result { conflicts.reports(conflict, entry) }
    }
  }

  // A reused id is only hidden by an acceptance that named the endorsement which is now the last to
  // have added it, so never for a vehicle or driver that the underwriter didn't see.
  claim every at in 0..@entries.size {
    every item: Item {
      if conflicts.missed_remover(@entries, at, item) is not none {
        any conflict in @all_conflicts() {
          conflicts.reports_reuse(conflict, @entries, at, item)
            and (result.has(conflict) or was_accepted(@decisions, conflict))
        }
      }
    }
  }

  without_accepted(@all_conflicts(), @decisions)
}

// Building the original from nothing holds it to the same rules as an endorsement.
fn Policy.as_changes(self) -> List<Change> {
  claim lists_policy(result, self)

  @drivers.map(driver => Change.add_driver(driver))
    + @vehicles.map(vehicle => Change.add_vehicle(vehicle))
    + @coverages.map(coverage => Change.add_coverage(coverage))
}
