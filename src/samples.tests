// The policy and the tables that the tests share, and short ways to write changes.
import time { Date }
import ./ledger { Endorsement, Ledger, Policy }
import ./period { Period }
import ./policy { Assignment, Change, Coverage, Driver, NewClass, Vehicle, Version }
import ./rating { CoverageTable, Factor, Rate, Tables }

pub fn add_vehicle(id: Str, class: Str, driver: Str) -> Change {
  :add_vehicle(Vehicle { id, class, driver })
}

pub fn reclassify_vehicle(id: Str, class: Str) -> Change {
  :reclassify_vehicle(NewClass { id, class })
}

pub fn assign_driver(vehicle: Str, driver: Str) -> Change {
  :assign_driver(Assignment { vehicle, driver })
}

pub fn add_driver(id: Str, class: Str) -> Change { :add_driver(Driver { id, class }) }

pub fn reclassify_driver(id: Str, class: Str) -> Change {
  :reclassify_driver(NewClass { id, class })
}

pub fn add_coverage(id: Str, limit: Str) -> Change { :add_coverage(Coverage { id, limit }) }
pub fn set_limit(id: Str, limit: Str) -> Change { :set_limit(Coverage { id, limit }) }

// Ann drives a car and a van, which have liability coverage.
pub fn car_and_van() -> Version {
  Version.empty().with_changes([
    add_driver("ann", "standard"),
    add_vehicle("van", "cargo", "ann"),
    add_vehicle("car", "sedan", "ann"),
    add_coverage("liability", "100k"),
  ])
}

// The car costs 1.00 for each day of a 365-day term, and the van 2.00.
pub fn tables() -> Tables {
  liability = CoverageTable {
    base_rates: Map<Text, Rate>.of_pairs([("sedan", 365), ("cargo", 730)]),
    limit_factors: Map<Text, Factor>.of_pairs([("100k", 1), ("300k", 1.5), ("500k", 2)]),
  }

  collision = CoverageTable {
    base_rates: Map<Text, Rate>.of_pairs([("sedan", 100.01), ("cargo", 333.33)]),
    limit_factors: Map<Text, Factor>.of_pairs([("20k", 1), ("50k", 1.2345)]),
  }

  Tables {
    driver_factors: Map<Text, Factor>.of_pairs([("standard", 1), ("young", 1.5)]),
    coverages: Map.of_pairs([("liability", liability), ("collision", collision)]),
  }
}

// A day of 2026, written as MM-DD.
pub fn day(month_and_day: Str) -> Date {
  Date.parse("2026-{month_and_day}") else panic("not a day of 2026")
}

pub fn year() -> Period {
  Period { start: day("01-01"), end: Date { year: 2027, month: 1, day: 1 } }
}

// The same car and van for 2026, which cost 3.00 a day.
pub fn issued() -> Policy {
  version = car_and_van()
  Policy {
    term: year(),
    drivers: version.drivers.values(),
    vehicles: version.vehicles.values(),
    coverages: version.coverages.values(),
  }
}

pub fn endorsement(id: Str, month_and_day: Str, changes: [Change]) -> Endorsement {
  Endorsement { id, effective: day(month_and_day), changes }
}

pub fn ledger_after(received: [Endorsement]) -> Ledger {
  var book = Ledger.new(tables(), issued())
  for next in received { _ = book.endorse(next) }
  book
}
