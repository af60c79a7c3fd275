// Lifts the later entries off the timeline, and applies them again a date at a time.
part of ledger

// Lifts off the entries from `at` on, applies `pending` in their place, and bills the difference.
fn Ledger.refile(edit self, id: Str, at: Int, take pending: List<Entry>) -> Adjustment
    fails Refusal {
  proved require is_between_dates(@entries, at)
  proved require @could_file(@entries[..at] + pending)
  claim if fails { identical(self, old self) }
  claim succeeds or fails :unrated(:too_large)
  claim if fails :unrated(:too_large) { apply_one_date failed _ }
  claim @has_same_basis(old self)
  claim @withdrawn == old @withdrawn and @decisions == old @decisions
  claim if succeeds { @has_billed(old self, id, result) }
  claim if succeeds { result.repricings == (old @timeline).repricings(@timeline) }
  claim if succeeds {
    are_same_filings(@entries, (old @entries)[..at] + old pending)
  }

  claim every day in @timeline.term.start.day_number()..@timeline.term.end.day_number() {
    if are_after((old @entries)[at..], day) and are_after(old pending, day) {
      identical(@timeline.in_force(day), (old @timeline).in_force(day))
    }
  }

  // This works on a copy, since a premium may still turn out to be too large.
  var corrected = @timeline_before(at)
  var reapplied = pending, done = 0
  while done < reapplied.size {
    invariant corrected.term == @timeline.term and 0 <= done <= reapplied.size
    invariant are_same_filings(reapplied, old pending)
    invariant follows(corrected, @original, @entries[..at] + reapplied[..done])

    // The ledger's other claims hold of what has been reapplied so far.
    invariant is_rated_by(corrected, @tables)
      and has_true_clashes(@original, @entries[..at] + reapplied[..done])

    spec before = corrected
    spec earlier = @entries[..at] + reapplied[..done]
    proof latest_is_listed(@tables, @original, earlier, corrected)
    date = reapplied[done].endorsement.effective
    end = first_after(reapplied, date)
    apply_one_date(edit corrected, date, edit reapplied[done..end], @tables, @dearest_premium)
    proof reapplying(@original, earlier, date.day_number(), reapplied[done..end], before, corrected)
    prove identical(@entries[..at] + reapplied[..end], earlier + reapplied[done..end])
    done = end
  }

  proof earlier_days_stay(@original, @entries, at, reapplied)
  adjustment = Adjustment.of(id, @timeline.repricings(corrected), @entries[at..], reapplied)
  @timeline = corrected
  @entries.truncate(at)
  @entries.append(reapplied)
  @adjustments.push(adjustment)
  adjustment
}

// The timeline that the entries before `at` lead to.
fn Ledger.timeline_before(self, at: Int) -> Timeline {
  proved require is_between_dates(@entries, at)
  claim result.term == @timeline.term and is_rated_by(result, @tables)
  claim follows(result, @original, @entries[..at])

  if at == 0 {
    return Timeline.new(@timeline.term, @original, @original_premium)
  }

  last = @entries[at - 1].endorsement.effective
  proof lifting(@original, @entries, at, last.day_number())
  var earlier = copy @timeline
  earlier.lift_after(last)
  earlier
}

// Applies one date's entries on top of the timeline, and records their clashes. However many there
// are, the policy is copied once, and is rated once unless it could be over the rate cap.
fn apply_one_date(
  edit timeline: Timeline,
  date: Date,
  edit entries: [Entry],
  tables: Tables,
  dearest_premium: Rate?,
) fails Refusal {
  require timeline.term.has(date)
  proved require if dearest_premium is some(most) { tables.has_no_premium_above(most.units) }
  proved require every entry in entries { entry.day() == date.day_number() }
  spec start = (old timeline).latest()
  spec day = date.day_number()
  claim timeline.term == old timeline.term and are_same_filings(entries, old entries)
  claim if is_rated_by(old timeline, tables) { is_rated_by(timeline, tables) }
  claim if succeeds { is_outcome(old timeline, day, entries, timeline) }

  // It's refused just if one of the versions on the way breaks the rate cap.
  claim if fails :unrated(:too_large) {
    any count in 0..=entries.size { tables.is_too_large(on_time(start, entries[..count], day)) }
  }

  claim if succeeds {
    have_no_rate_over_cap(tables, start, entries, day, not_yet_rated: none)
  }

  claim if tables.lists_version(start) and are_listed(tables, old entries) {
    succeeds or fails :unrated(:too_large)
  }

  var version = copy timeline.latest(), roster = Roster.unused, is_changed = false
  for at in 0..entries.size {
    // One roster serves the whole date, whichever of its entries are set aside.
    invariant are_same_filings(entries, old entries) and roster.covers(version, [])
    invariant identical(version, on_time(start, entries[..at], day))
    invariant is_changed or identical(version, start)
    invariant has_true_clashes(start, entries[..at])
    invariant have_no_rate_over_cap(tables, start, entries[..at], day, not_yet_rated: version)
    invariant if tables.lists_version(start) and are_listed(tables, old entries) {
      tables.lists_version(version)
    }

    entries[at].clash = clash_with(version, entries[at].endorsement, edit roster)
    if entries[at].clash is not none { continue }

    // The cap also holds for a version that doesn't last the day.
    if is_changed and not rating.is_surely_under_cap(version, dearest_premium) {
      prove identical(version, on_time(start, entries[..at], day))
      _ = rated(tables, version)
    }

    proof changes_stay_listed(tables, version, entries[at].endorsement.changes)
    version = version.with_changes_unchecked(entries[at].endorsement.changes)
    is_changed = true
  }

  prove identical(version, on_time(start, entries[..entries.size], day))
  if is_changed {
    rate = rated(tables, version)
    timeline.change_from(date, version, rate)
  }
}

fn clash_with(version: Version, endorsement: Endorsement, edit roster: Roster) -> Clash? {
  proved require roster.covers(version, [])
  claim version.is_verdict(endorsement.changes, result)
  claim (result is none) == version.allows(endorsement.changes)
  claim roster.covers(version, [])
  claim if result is none { roster.covers(version, endorsement.changes) }

  version.check(endorsement.changes, edit roster) catch clash { return clash }
  none
}
