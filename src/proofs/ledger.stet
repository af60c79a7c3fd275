part of ledger

// Once every entry has taken effect, the version stays as it is.
proof fn settles(original: Version, entries: [Entry], from: Int) {
  require every entry in entries { entry.day() <= from }
  claim every day: Int {
    if day >= from {
      identical(on_time(original, entries, day), on_time(original, entries, from))
    }
  }

  if entries.size > 0 { settles(original, entries[..entries.size - 1], from) }
}

// Entries have no effect before their dates.
proof fn later_is_ignored(original: Version, entries: [Entry], at: Int, until: Int) {
  require 0 <= at <= entries.size
  require every i in at..entries.size { entries[i].day() > until }
  claim every day: Int {
    if day <= until {
      identical(on_time(original, entries, day), on_time(original, entries[..at], day))
    }
  }

  if at < entries.size {
    later_is_ignored(original, entries[..entries.size - 1], at, until)
  }
}

// Lifting off the entries after a day leaves that day's version in force from then on.
proof fn lifting(original: Version, entries: [Entry], at: Int, until: Int) {
  require 0 <= at <= entries.size
  require every i in 0..entries.size { (entries[i].day() <= until) == (i < at) }
  claim every day: Int {
    identical(on_time(original, entries[..at], day), on_time(original, entries, min(day, until)))
  }

  settles(original, entries[..at], until)
  later_is_ignored(original, entries, at, until)
}

// Putting other entries in place of those from `at` on leaves the days before them all alone.
proof fn earlier_days_stay(original: Version, entries: [Entry], at: Int, others: [Entry]) {
  require 0 <= at <= entries.size
  claim every day: Int {
    if are_after(entries[at..], day) and are_after(others, day) {
      identical(on_time(original, entries[..at] + others, day), on_time(original, entries, day))
    }
  } by {
    later_is_ignored(original, entries, at, day)
    later_is_ignored(original, entries[..at] + others, at, day)
  }
}

// Coverage goes by the entries' dates and changes alone.
proof fn twins_agree(original: Version, first: [Entry], second: [Entry]) {
  require first.size == second.size
  require every at, entry in first { are_twins(entry.endorsement, second[at].endorsement) }
  claim every day: Int {
    identical(on_time(original, first, day), on_time(original, second, day))
  }

  if first.size > 0 {
    twins_agree(original, first[..first.size - 1], second[..second.size - 1])
  }
}

// `after` is `before` with this version in force from a day on.
spec fn is_applied(before: Timeline, after: Timeline, from: Int, version: Version) -> Bool {
  every day: Int {
    identical(after.in_force(day), if day >= from { some(version) } else { before.in_force(day) })
  }
}

// What comes of applying one day's entries on top of `before`. It's opaque, since looking inside it
// makes `refile` much slower to prove.
spec fn is_outcome(before: Timeline, day: Int, entries: [Entry], after: Timeline) -> Bool {
  opaque

  latest = before.in_force(before.term.end.day_number() - 1) else return false
  version = on_time(latest, entries, day)
  has_true_clashes(latest, entries)
    and (is_applied(before, after, day, version)
      or (identical(version, latest) and identical(after, before)))
}

// Entries can be applied in two runs.
proof fn in_two_runs(original: Version, first: [Entry], second: [Entry], day: Int) {
  claim identical(
    on_time(original, first + second, day),
    on_time(on_time(original, first, day), second, day),
  )

  if second.size > 0 { in_two_runs(original, first, second[..second.size - 1], day) }
}

// Applying the next day's entries keeps the timeline and the clashes right.
proof fn reapplying(
  original: Version,
  done: [Entry],
  day: Int,
  next: [Entry],
  before: Timeline,
  after: Timeline,
) {
  require after.term == before.term
  require before.term.start.day_number() <= day < before.term.end.day_number()
  require every entry in done { entry.day() <= day }
  require every entry in next { entry.day() == day }
  require follows(before, original, done) and has_true_clashes(original, done)
  require is_outcome(before, day, next, after)
  claim follows(after, original, done + next)
  claim has_true_clashes(original, done + next)

  settles(original, done, day)
  settles(original, done + next, day)
  later_is_ignored(original, done + next, done.size, day - 1)
  in_two_runs(original, done, next, day)
  prove every at in 0..next.size {
    identical(
      on_time(original, (done + next)[..done.size + at], day),
      on_time(on_time(original, done, day), next[..at], day),
    )
  }
}

// The changes add all that the policy has, and do nothing else.
spec fn lists_policy(changes: [Change], issued: Policy) -> Bool {
  (every change in changes {
    match change {
      :add_driver(driver) => issued.drivers.has(driver)
      :add_vehicle(vehicle) => issued.vehicles.has(vehicle)
      :add_coverage(coverage) => issued.coverages.has(coverage)
      else => false
    }
  })
    and (every driver in issued.drivers { changes.has(:add_driver(driver)) })
    and (every vehicle in issued.vehicles { changes.has(:add_vehicle(vehicle)) })
    and (every coverage in issued.coverages { changes.has(:add_coverage(coverage)) })
}

// The change is an addition, and what it added is still there after the changes.
spec fn is_kept(start: Version, changes: [Change], addition: Change) -> Bool {
  match addition {
    :add_driver(new) => start.value_after(changes, :driver_class(new.id)) == new.class
    :add_vehicle(new) => start.value_after(changes, :vehicle_class(new.id)) == new.class
      and start.value_after(changes, :vehicle_driver(new.id)) == new.driver
    :add_coverage(new) => start.value_after(changes, :limit(new.id)) == new.limit
    else => false
  }
}

// Additions that make sense never replace one another.
proof fn additions_stay(start: Version, changes: [Change]) {
  require start.allows(changes)
  require every change in changes {
    change is :add_driver(_) | :add_vehicle(_) | :add_coverage(_)
  }

  claim every change in changes { is_kept(start, changes, change) }

  last = changes.last() else return
  earlier = changes[..changes.size - 1]
  additions_stay(start, earlier)
  match last {
    :add_driver(new) => prove not start.is_clash(earlier, last, :duplicate(:driver(new.id)))
    :add_vehicle(new) => prove not start.is_clash(earlier, last, :duplicate(:vehicle(new.id)))
    :add_coverage(new) => prove not start.is_clash(earlier, last, :duplicate(:coverage(new.id)))
    else => {}
  }
}

// A value is the one that the version began with, or one that a change set.
proof fn has_a_source(start: Version, changes: [Change]) {
  claim every field: Field {
    if start.value_after(changes, field) is some(value) {
      start.value_of(field) == value
        or any change in changes { policy.value_set(change, field) == value }
    }
  }

  if changes.size > 0 { has_a_source(start, changes[..changes.size - 1]) }
}

proof fn issuing(issued: Policy, changes: [Change], version: Version) {
  require lists_policy(changes, issued) and Version.empty().allows(changes)
  require every field: Field {
    version.value_of(field) == Version.empty().value_after(changes, field)
  }

  claim is_as_issued(version, issued)

  additions_stay(Version.empty(), changes)
  has_a_source(Version.empty(), changes)

  prove every id, _ in version.drivers {
    any driver in issued.drivers { driver.id == id }
  } by {
    prove version.value_of(:driver_class(id)) is not none
  }

  prove every id, _ in version.vehicles {
    any vehicle in issued.vehicles { vehicle.id == id }
  } by {
    prove version.value_of(:vehicle_class(id)) is not none
  }

  prove every id, _ in version.coverages {
    any coverage in issued.coverages { coverage.id == id }
  } by {
    prove version.value_of(:limit(id)) is not none
  }
}

// Changes that the tables list lead to values that they list.
proof fn changes_stay_listed(tables: Tables, start: Version, changes: [Change]) {
  claim if tables.lists_version(start) and every change in changes { tables.lists(change) } {
    every field: Field {
      if start.value_after(changes, field) is some(value) { tables.lists_value(field, value) }
    }
  }
}

// So however the entries are ordered, the tables list each version that they lead to.
proof fn stays_listed(tables: Tables, original: Version, entries: [Entry], day: Int) {
  require tables.lists_version(original) and are_listed(tables, entries)
  claim tables.lists_version(on_time(original, entries, day))

  last = entries.last() else return
  earlier = entries[..entries.size - 1]
  stays_listed(tables, original, earlier, day)
  changes_stay_listed(tables, on_time(original, earlier, day), last.endorsement.changes)
}

proof fn latest_is_listed(tables: Tables, original: Version, entries: [Entry], timeline: Timeline) {
  require tables.lists_version(original) and are_listed(tables, entries)
  require follows(timeline, original, entries)
  claim tables.lists_version(timeline.latest())

  stays_listed(tables, original, entries, timeline.term.end.day_number() - 1)
}
