// The insurer's rating tables, and what they charge for a version of a policy.
import json { Json }
import ./policy { Change, Coverage, Field, Vehicle, Version }

part rating_terms, proofs/rating

pub type Money = Decimal(2)

// This keeps a rate in cents, times the days in the longest term that the calendar allows, inside
// 64 bits.
const rate_cap: Money = 10_000_000_000

// The price of a whole term.
pub type Rate = Money where 0 <= it <= rate_cap

pub type FourPlaces = Decimal(4)
pub type Factor = FourPlaces where it >= 0

pub data Tables is Json {
  driver_factors: Map<Text, Factor>,  // by driver class
  coverages: Map<Text, CoverageTable>,
}

pub data CoverageTable {
  base_rates: Map<Text, Rate>,       // by vehicle class
  limit_factors: Map<Text, Factor>,  // by limit
}

// Why the tables give no price.
pub type Unrated =
  | driver_class(Text)
  | vehicle_class(class: Text, coverage: Text)
  | coverage(Text)
  | limit(Coverage)
  | too_large

Unrated is Shown {
  fn text(self) -> Text {
    match self {
      :driver_class(class) => "the tables have no driver class {class}"
      :vehicle_class(class, coverage) => "the tables have no {coverage} rate for class {class}"
      :coverage(id) => "the tables have no coverage {id}"
      :limit(coverage) => "the tables have no {coverage.id} limit {coverage.limit}"
      :too_large => "the premium is too large to work out"
    }
  }
}

// What this version would cost if it were in force for the whole term.
pub fn Tables.rate(self, version: Version) -> Rate fails Unrated {
  claim if succeeds { result.units == @cents_for(version) }
  claim if fails :too_large { @is_too_large(version) }
  claim if @lists_version(version) { succeeds or fails :too_large }

  var total: Rate = 0
  for _, vehicle in version.vehicles {
    invariant total.units + _rest.entry_list().sum(left => @vehicle_cents(version, left.value))
      == @cents_for(version)

    spec later = @cents_for(version) - total.units - @vehicle_cents(version, vehicle)
    prove later >= 0
    prove version.value_of(:driver_class(vehicle.driver)) == version.drivers[vehicle.driver].class
    prove version.value_of(:vehicle_class(vehicle.id)) == vehicle.class
    driver_factor = @driver_factor(version.drivers[vehicle.driver].class)
    for _, coverage in version.coverages {
      invariant total.units
          + _rest.entry_list().sum(left => @premium_cents(version, vehicle, left.value))
          + later
        == @cents_for(version)

      prove version.value_of(:limit(coverage.id)) == coverage.limit
      prove total.units + @premium_cents(version, vehicle, coverage) <= @cents_for(version)
      base = @base_rate(vehicle.class, coverage.id)
      premium = apply_factors(base, driver_factor, @limit_factor(coverage)) else fail :too_large
      total = Rate.of(total + premium) else fail :too_large
    }
  }

  total
}

// No vehicle pays more than this for one coverage. It's none if that could break the rate cap.
internal fn Tables.dearest_premium(self) -> Rate? {
  claim if result is some(most) { @has_no_premium_above(most.units) }

  driver_factor = @driver_factors.values().max() else 0
  var dearest: Rate = 0
  for _, rates in @coverages {
    invariant every id, done in @coverages {
      _rest.has(id) or @has_no_premium_in(done, dearest.units)
    }

    base = rates.base_rates.values().max() else 0
    limit_factor = rates.limit_factors.values().max() else 0
    dearest = max(dearest, try apply_factors(base, driver_factor, limit_factor))
    proof largest_are_dearest(self, rates, base, driver_factor, limit_factor, dearest.units)
  }

  dearest
}

// Whether the version is too small to break the rate cap, whatever its classes and limits are.
internal fn is_surely_under_cap(version: Version, dearest_premium: Rate?) -> Bool {
  claim every tables: Tables {
    if result and dearest_premium is some(most) and tables.has_no_premium_above(most.units) {
      not tables.is_too_large(version)
    }
  } by {
    if dearest_premium is some(most) { premiums_add_up(tables, version, most.units) }
  }

  dearest = dearest_premium else return false
  premiums = version.vehicles.size.checked_mul(version.coverages.size) else return false
  premiums.checked_mul(dearest.units) is some(cents) and Rate.of(Money.units(cents)) is not none
}

// Fails if the change names something that the tables don't rate. A vehicle class needs a rate for
// every coverage, so that no coverage that is backdated later can find it without one.
pub fn Tables.check(self, change: Change) fails Unrated {
  claim succeeds == @lists(change)
  claim never fails :too_large

  match change {
    :add_vehicle(vehicle) => @check_vehicle_class(vehicle.class)
    :reclassify_vehicle(new) => @check_vehicle_class(new.class)
    :add_driver(driver) => _ = @driver_factor(driver.class)
    :reclassify_driver(new) => _ = @driver_factor(new.class)
    :add_coverage(coverage) | :set_limit(coverage) => _ = @limit_factor(coverage)
    :remove_coverage(id) => if not @coverages.has(id) { fail :coverage(id) }
    :remove_vehicle(_) | :remove_driver(_) | :assign_driver(_) => {}
  }
}

// The product is rounded once, so the order of the factors doesn't matter.
fn apply_factors(base: Rate, first: Factor, second: Factor) -> Rate? {
  spec cents = nearest_cent(base.units * (first.units * second.units))
  claim if result is some(premium) {
    premium.units == cents
  } else {
    is_over_cap(cents) or first.units * second.units > Int.max_value()
  }

  both = try first.units.checked_mul(second.units)
  Rate.of(Money.units(try base.units.mul_div(both, 10_000 * 10_000, :half_up)))
}

fn Tables.check_vehicle_class(self, class: Str) fails Unrated {
  for coverage, _ in @coverages { _ = @base_rate(class, coverage) }
}

fn Tables.driver_factor(self, class: Str) -> Factor fails Unrated {
  @driver_factors.get(class) else fail :driver_class(class)
}

fn Tables.base_rate(self, class: Str, coverage: Str) -> Rate fails Unrated {
  rates = @coverages.get(coverage) else fail :coverage(coverage)
  rates.base_rates.get(class) else fail :vehicle_class(class, coverage)
}

fn Tables.limit_factor(self, coverage: Coverage) -> Factor fails Unrated {
  rates = @coverages.get(coverage.id) else fail :coverage(coverage.id)
  rates.limit_factors.get(coverage.limit) else fail :limit(coverage)
}
