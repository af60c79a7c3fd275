// What the tables charge, in the terms that claims use. The program calls none of these.
part of rating

// What a version costs for a whole term, in cents.
pub spec fn Tables.cents_for(self, version: Version) -> Int {
  version.vehicles.entry_list().sum(vehicle => @vehicle_cents(version, vehicle.value))
}

pub spec fn Tables.vehicle_cents(self, version: Version, vehicle: Vehicle) -> Int {
  claim result >= 0

  version.coverages.entry_list().sum(coverage => @premium_cents(version, vehicle, coverage.value))
}

pub spec fn Tables.premium_cents(
  self,
  version: Version,
  vehicle: Vehicle,
  coverage: Coverage,
) -> Int {
  claim result >= 0

  rates = @coverages.get(coverage.id) else return 0
  base = rates.base_rates.get(vehicle.class) else return 0
  nearest_cent(base.units * @factors(version, vehicle, coverage))
}

// The driver factor times the limit factor, in hundred-millionths.
pub spec fn Tables.factors(self, version: Version, vehicle: Vehicle, coverage: Coverage) -> Int {
  claim result >= 0

  driver = version.drivers.get(vehicle.driver) else return 0
  driver_factor = @driver_factors.get(driver.class) else return 0
  rates = @coverages.get(coverage.id) else return 0
  limit_factor = rates.limit_factors.get(coverage.limit) else return 0
  driver_factor.units * limit_factor.units
}

// It's given hundred-millionths of a cent, and half a cent goes up.
pub spec fn nearest_cent(exact: Int) -> Int { (exact + 50_000_000) / 100_000_000 }

// A rate of this many cents is above 10,000,000,000.00. It doesn't use the code's `rate_cap`, so
// that a slip in either one fails a proof.
pub spec fn is_over_cap(cents: Int) -> Bool { cents > 1_000_000_000_000 }

// The rate is over the cap, or a product of two factors doesn't fit in 64 bits.
pub spec fn Tables.is_too_large(self, version: Version) -> Bool {
  is_over_cap(@cents_for(version)) or any _, vehicle in version.vehicles {
    any _, coverage in version.coverages { @factors(version, vehicle, coverage) > Int.max_value() }
  }
}

// No base rate and factors of the tables lead to more cents than this, or are too large to work
// out.
pub spec fn Tables.has_no_premium_above(self, cents: Int) -> Bool {
  every _, rates in @coverages { @has_no_premium_in(rates, cents) }
}

pub spec fn Tables.has_no_premium_in(self, rates: CoverageTable, cents: Int) -> Bool {
  every _, driver_factor in @driver_factors {
    every _, limit_factor in rates.limit_factors {
      both = driver_factor.units * limit_factor.units
      both <= Int.max_value()
        and every _, base in rates.base_rates { nearest_cent(base.units * both) <= cents }
    }
  }
}

// Whether the tables have every class, coverage and limit that the change names.
pub spec fn Tables.lists(self, change: Change) -> Bool {
  match change {
    :add_vehicle(new) => @lists_value(:vehicle_class(new.id), new.class)
    :reclassify_vehicle(new) => @lists_value(:vehicle_class(new.id), new.class)
    :add_driver(new) => @lists_value(:driver_class(new.id), new.class)
    :reclassify_driver(new) => @lists_value(:driver_class(new.id), new.class)
    :add_coverage(new) | :set_limit(new) => @lists_value(:limit(new.id), new.limit)
    :remove_coverage(id) => @coverages.has(id)
    :remove_vehicle(_) | :remove_driver(_) | :assign_driver(_) => true
  }
}

pub spec fn Tables.lists_version(self, version: Version) -> Bool {
  every field: Field {
    if version.value_of(field) is some(value) { @lists_value(field, value) }
  }
}

pub spec fn Tables.lists_value(self, field: Field, value: Text) -> Bool {
  match field {
    :vehicle_class(_) => every _, rates in @coverages { rates.base_rates.has(value) }
    :vehicle_driver(_) => true
    :driver_class(_) => @driver_factors.has(value)
    :limit(id) => @coverages.get(id) is some(rates) and rates.limit_factors.has(value)
  }
}
