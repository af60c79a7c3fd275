// The insurer's rating tables, and what they charge for a version of a policy.
import json { Json }
import ./policy { Change, Coverage, Vehicle, Version }

pub type Money = Decimal(2)

// The price of a whole term. Its limit keeps a rate in cents, times the days in the longest term
// that the calendar allows, inside 64 bits.
pub type Rate = Money where 0 <= it <= 10_000_000_000

pub type FourPlaces = Decimal(4)
pub type Factor = FourPlaces where it >= 0

pub data Tables is Json {
  driver_factors: Map<Text, Factor>,  // by driver class
  coverages: Map<Text, CoverageTable>,
}

pub data CoverageTable {
  base_rates: Map<Text, Rate>,       // by vehicle class
  limit_factors: Map<Text, Factor>,  // by limit
}

// Why the tables give no price.
pub type Unrated =
  | driver_class(Text)
  | vehicle_class(class: Text, coverage: Text)
  | coverage(Text)
  | limit(Coverage)
  | too_large

Unrated is Shown {
  fn text(self) -> Text {
    match self {
      :driver_class(class) => "the tables have no driver class {class}"
      :vehicle_class(class, coverage) => "the tables have no {coverage} rate for class {class}"
      :coverage(id) => "the tables have no coverage {id}"
      :limit(coverage) => "the tables have no {coverage.id} limit {coverage.limit}"
      :too_large => "the premium is too large to work out"
    }
  }
}

// What this version would cost if it were in force for the whole term.
pub fn Tables.rate(self, version: Version) -> Rate fails Unrated {
  var total: Rate = 0
  for _, vehicle in version.vehicles {
    driver_factor = @driver_factor(version.drivers[vehicle.driver].class)
    for _, coverage in version.coverages {
      base = @base_rate(vehicle.class, coverage.id)
      premium = apply_factors(base, driver_factor, @limit_factor(coverage)) else fail :too_large
      total = Rate.of(total + premium) else fail :too_large
    }
  }

  total
}

// Fails if the change names something that the tables don't rate. A vehicle class needs a rate for
// every coverage, so that no coverage that is backdated later can find it without one.
pub fn Tables.check(self, change: Change) fails Unrated {
  match change {
    :add_vehicle(vehicle) => @check_vehicle_class(vehicle.class)
    :reclassify_vehicle(new) => @check_vehicle_class(new.class)
    :add_driver(driver) => _ = @driver_factor(driver.class)
    :reclassify_driver(new) => _ = @driver_factor(new.class)
    :add_coverage(coverage) | :set_limit(coverage) => _ = @limit_factor(coverage)
    :remove_coverage(id) => if not @coverages.has(id) { fail :coverage(id) }
    :remove_vehicle(_) | :remove_driver(_) | :assign_driver(_) => {}
  }
}

// The product is rounded once, so the order of the factors doesn't matter.
fn apply_factors(base: Rate, first: Factor, second: Factor) -> Rate? {
  both = try first.units.checked_mul(second.units)
  Rate.of(Money.units(try base.units.mul_div(both, 10_000 * 10_000, :half_up)))
}

fn Tables.check_vehicle_class(self, class: Str) fails Unrated {
  for coverage, _ in @coverages { _ = @base_rate(class, coverage) }
}

fn Tables.driver_factor(self, class: Str) -> Factor fails Unrated {
  @driver_factors.get(class) else fail :driver_class(class)
}

fn Tables.base_rate(self, class: Str, coverage: Str) -> Rate fails Unrated {
  rates = @coverages.get(coverage) else fail :coverage(coverage)
  rates.base_rates.get(class) else fail :vehicle_class(class, coverage)
}

fn Tables.limit_factor(self, coverage: Coverage) -> Factor fails Unrated {
  rates = @coverages.get(coverage.id) else fail :coverage(coverage.id)
  rates.limit_factors.get(coverage.limit) else fail :limit(coverage)
}
