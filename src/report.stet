// All that a ledger has to say, in the form that the command prints.
import json { Json }
import time { Date }
import ./conflicts { Conflict }
import ./decision { Decision }
import ./ledger { Adjustment, Ledger }
import ./period { Period }
import ./policy { Coverage, Driver, Vehicle }
import ./rating { Money, Rate }
import ./timeline { Stretch }

part proofs/report

pub data Report is Json {
  timeline: List<ListedStretch>,
  original_premium: Money,
  adjustments: List<Adjustment>,
  price: Money,
  decisions: List<Decision>,
  conflicts: List<Conflict>,  // just the open ones
}

// A stretch with its version written out, each list in order of id.
pub data ListedStretch {
  period: Period,
  drivers: List<Driver>,
  vehicles: List<Vehicle>,
  coverages: List<Coverage>,
  rate: Rate,
  price: Money,
}

pub fn Report.of(book: Ledger) -> Report {
  claim result.timeline == book.timeline.stretches().map(listed)
  claim result.conflicts == book.conflicts() and result.decisions == book.decisions
  claim result.original_premium == book.original_premium and result.adjustments == book.adjustments

  // The figures that are printed balance.
  claim result.price.units == book.timeline.cents_due()
  claim result.original_premium.units
      + result.adjustments.sum(adjustment => adjustment.amount.units)
    == result.price.units
  claim result.timeline.sum(stretch => stretch.price.units) == result.price.units

  claim every date: Date {
    result.timeline.count(stretch => stretch.period.has(date))
      == if book.timeline.term.has(date) { 1 } else { 0 }
  }

  stretches = book.timeline.stretches()
  timeline = stretches.map(listed)
  proof same_periods(stretches, timeline)
  Report {
    timeline,
    original_premium: book.original_premium,
    adjustments: book.adjustments,
    price: book.timeline.price(),
    decisions: book.decisions,
    conflicts: book.conflicts(),
  }
}

fn listed(stretch: Stretch) -> ListedStretch {
  claim result.period == stretch.period
    and result.rate == stretch.rate
    and result.price == stretch.price
  claim is_permutation(result.drivers, stretch.version.drivers.values())
  claim is_permutation(result.vehicles, stretch.version.vehicles.values())
  claim is_permutation(result.coverages, stretch.version.coverages.values())

  ListedStretch {
    period: stretch.period,
    drivers: stretch.version.drivers.values().sorted_by(driver => driver.id[..]),
    vehicles: stretch.version.vehicles.values().sorted_by(vehicle => vehicle.id[..]),
    coverages: stretch.version.coverages.values().sorted_by(coverage => coverage.id[..]),
    rate: stretch.rate,
    price: stretch.price,
  }
}
