// What the tests share: short ways to write changes, a policy and tables with round prices, some
// endorsements to that policy, and short ways to read a ledger.
import time { Date }
import ../conflicts { Conflict }
import ../ledger { Adjustment, Endorsement, Ledger, Policy }
import ../period { Period }
import ../policy { Assignment, Change, Coverage, Driver, NewClass, Vehicle, Version }
import ../rating { CoverageTable, Factor, Rate, Tables }

pub fn add_vehicle(id: Str, class: Str, driver: Str) -> Change {
  :add_vehicle(Vehicle { id, class, driver })
}

pub fn reclassify_vehicle(id: Str, class: Str) -> Change {
  :reclassify_vehicle(NewClass { id, class })
}

pub fn assign_driver(vehicle: Str, driver: Str) -> Change {
  :assign_driver(Assignment { vehicle, driver })
}

pub fn add_driver(id: Str, class: Str) -> Change { :add_driver(Driver { id, class }) }

pub fn reclassify_driver(id: Str, class: Str) -> Change {
  :reclassify_driver(NewClass { id, class })
}

pub fn add_coverage(id: Str, limit: Str) -> Change { :add_coverage(Coverage { id, limit }) }
pub fn set_limit(id: Str, limit: Str) -> Change { :set_limit(Coverage { id, limit }) }

// These give all of an endorsement's changes, and can be joined with +.
pub fn sell_van() -> List<Change> { [:remove_vehicle("van")] }
pub fn buy_van() -> List<Change> { [add_vehicle("van", "cargo", "ann")] }
pub fn swap_van() -> List<Change> { sell_van() + buy_van() }
pub fn give_bob_the_van() -> List<Change> { [assign_driver("van", "bob")] }
pub fn buy_truck() -> List<Change> { [add_vehicle("truck", "cargo", "ann")] }
pub fn hire_cy(class: Str) -> List<Change> { [add_driver("cy", class)] }
pub fn liability(limit: Str) -> List<Change> { [set_limit("liability", limit)] }

// Ann drives a car and a van, which have liability coverage.
pub fn car_and_van() -> Version {
  Version.empty().with_changes([
    add_driver("ann", "standard"),
    add_vehicle("van", "cargo", "ann"),
    add_vehicle("car", "sedan", "ann"),
    add_coverage("liability", "100k"),
  ])
}

// The car costs 1.00 for each day of a 365-day term, and the van 2.00.
pub fn tables() -> Tables {
  liability_table = CoverageTable {
    base_rates: Map<Text, Rate>.of_pairs([("sedan", 365), ("cargo", 730)]),
    limit_factors: Map<Text, Factor>.of_pairs([("100k", 1), ("300k", 1.5), ("500k", 2)]),
  }

  collision_table = CoverageTable {
    base_rates: Map<Text, Rate>.of_pairs([("sedan", 100.01), ("cargo", 333.33)]),
    limit_factors: Map<Text, Factor>.of_pairs([("20k", 1), ("50k", 1.2345)]),
  }

  Tables {
    driver_factors: Map<Text, Factor>.of_pairs([("standard", 1), ("young", 1.5)]),
    coverages: Map.of_pairs([("liability", liability_table), ("collision", collision_table)]),
  }
}

// The same tables with another liability rate for the van's class, such as one near the rate cap.
pub fn tables_with_cargo_rate(rate: Rate) -> Tables {
  var changed = tables()
  changed.coverages["liability"].base_rates["cargo"] = rate
  changed
}

// A day of 2026, written as MM-DD.
pub fn day(month_and_day: Str) -> Date {
  Date.parse("2026-{month_and_day}") else panic("not a day of 2026")
}

pub fn year() -> Period {
  Period { start: day("01-01"), end: Date { year: 2027, month: 1, day: 1 } }
}

// The same car and van for 2026, which cost 3.00 a day.
pub fn issued() -> Policy {
  version = car_and_van()
  Policy {
    term: year(),
    drivers: version.drivers.values(),
    vehicles: version.vehicles.values(),
    coverages: version.coverages.values(),
  }
}

pub fn endorsement(id: Str, month_and_day: Str, changes: [Change]) -> Endorsement {
  Endorsement { id, effective: day(month_and_day), changes }
}

pub fn bus_bought() -> Endorsement {
  endorsement("bus", "02-01", [add_vehicle("bus", "cargo", "ann")])
}

pub fn van_sold() -> Endorsement { endorsement("sale", "03-01", sell_van()) }
pub fn limit_raised() -> Endorsement { endorsement("limit", "04-01", liability("500k")) }

pub fn bob_takes_van() -> Endorsement {
  endorsement("bob", "05-01", [add_driver("bob", "young"), assign_driver("van", "bob")])
}

pub fn ledger_after(received: [Endorsement]) -> Ledger {
  var book = Ledger.new(tables(), issued())
  for next in received { _ = book.endorse(next) }
  book
}

// This is spelled out, since it checks the ledger's own `Adjustment.zero`.
pub fn zero_adjustment(id: Str) -> Adjustment {
  Adjustment { endorsement: id, amount: 0, repricings: [], set_aside: [], restored: [] }
}

// Each stretch's start and price.
pub fn prices(book: Ledger) -> List<Text> {
  book.timeline.stretches().map(stretch => "{stretch.period.start} {stretch.price}")
}

// Each endorsement that is set aside, and why.
pub fn clashes(book: Ledger) -> List<Text> {
  book.entries.filter_map(entry => entry.clash.map(clash => "{entry.endorsement.id}: {clash}"))
}

// Each conflict's endorsement and reason.
pub fn summaries(conflicts: [Conflict]) -> List<Text> {
  conflicts.map(conflict => "{conflict.endorsement}: {conflict.reason}")
}

pub fn conflicts_after(received: [Endorsement]) -> List<Text> {
  summaries(ledger_after(received).conflicts())
}

// May's limit overwrites March's, and that has been accepted.
pub fn after_an_acceptance() -> Ledger {
  var book = ledger_after([
    endorsement("may", "05-01", liability("300k")),
    endorsement("march", "03-01", liability("500k")),
  ])
  (timeline, conflicts) = (copy book.timeline, book.conflicts())
  expect book.accept("S1", "may", "checked") == zero_adjustment("S1")
  expect conflicts.size == 1 and book.decisions[0].conflicts == conflicts
  expect book.conflicts().is_empty() and book.timeline == timeline
  book
}
