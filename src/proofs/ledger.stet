part of ledger

// Once every entry has taken effect, the version stays as it is.
proof fn settles(original: Version, entries: [Entry], from: Int) {
  require every entry in entries { entry.day() <= from }
  claim every day: Int {
    if day >= from {
      identical(on_time(original, entries, day), on_time(original, entries, from))
    }
  }

  if entries.size > 0 { settles(original, entries[..entries.size - 1], from) }
}

// Entries have no effect before their dates.
proof fn later_is_ignored(original: Version, entries: [Entry], at: Int, until: Int) {
  require 0 <= at <= entries.size
  require every i in at..entries.size { entries[i].day() > until }
  claim every day: Int {
    if day <= until {
      identical(on_time(original, entries, day), on_time(original, entries[..at], day))
    }
  }

  if at < entries.size {
    later_is_ignored(original, entries[..entries.size - 1], at, until)
  }
}

// Lifting off the entries after a day leaves that day's version in force from then on.
proof fn lifting(original: Version, entries: [Entry], at: Int, until: Int) {
  require 0 <= at <= entries.size
  require every i in 0..entries.size { (entries[i].day() <= until) == (i < at) }
  claim every day: Int {
    identical(on_time(original, entries[..at], day), on_time(original, entries, min(day, until)))
  }

  settles(original, entries[..at], until)
  later_is_ignored(original, entries, at, until)
}

// `after` is `before` with this version, if there is one, in force from a day on.
spec fn is_applied(before: Timeline, after: Timeline, from: Int, version: Version?) -> Bool {
  every day: Int {
    identical(
      after.in_force(day),
      if day >= from and version is not none { version } else { before.in_force(day) },
    )
  }
}

// Applying the next entry keeps the timeline and the clashes right.
proof fn reapplying(
  original: Version,
  done: [Entry],
  next: Entry,
  latest: Version,
  before: Timeline,
  after: Timeline,
) {
  require after.term == before.term and before.term.has(next.endorsement.effective)
  require every entry in done { entry.day() <= next.day() }
  require follows(before, original, done) and has_true_clashes(original, done)
  require identical(before.in_force(before.term.end.day_number() - 1), some(latest))
  require next.clash == clash_with(latest, next.endorsement)
  require is_applied(before, after, next.day(), endorsed(latest, next.endorsement))
  claim follows(after, original, done + [next])
  claim has_true_clashes(original, done + [next])

  settles(original, done, next.day())
}
