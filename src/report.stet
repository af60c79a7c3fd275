// All that a ledger has to say, in the form that the command prints.
import json { Json }
import ./conflicts { Conflict }
import ./ledger { Adjustment, Ledger }
import ./period { Period }
import ./policy { Coverage, Driver, Vehicle }
import ./rating { Money, Rate }
import ./timeline { Stretch }

pub data Report is Json {
  timeline: List<ListedStretch>,
  original_premium: Money,
  adjustments: List<Adjustment>,
  price: Money,
  conflicts: List<Conflict>,
}

// A stretch with its version written out, each list in order of id.
pub data ListedStretch {
  period: Period,
  drivers: List<Driver>,
  vehicles: List<Vehicle>,
  coverages: List<Coverage>,
  rate: Rate,
  price: Money,
}

pub fn Report.of(book: Ledger) -> Report {
  Report {
    timeline: book.timeline.stretches().map(listed),
    original_premium: book.original_premium,
    adjustments: book.adjustments,
    price: book.timeline.price(),
    conflicts: book.conflicts(),
  }
}

fn listed(stretch: Stretch) -> ListedStretch {
  ListedStretch {
    period: stretch.period,
    drivers: stretch.version.drivers.values().sorted_by(driver => driver.id[..]),
    vehicles: stretch.version.vehicles.values().sorted_by(vehicle => vehicle.id[..]),
    coverages: stretch.version.coverages.values().sorted_by(coverage => coverage.id[..]),
    rate: stretch.rate,
    price: stretch.price,
  }
}
