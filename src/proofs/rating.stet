part of rating

proof fn products_grow(a: Int, b: Int, most_a: Int, most_b: Int) {
  require 0 <= a <= most_a and 0 <= b <= most_b
  claim 0 <= a * b <= most_a * most_b
}

// No premium is above the one that has the largest base rate and factors.
proof fn largest_are_dearest(
  tables: Tables,
  rates: CoverageTable,
  base: Rate,
  driver: Factor,
  limit: Factor,
  cents: Int,
) {
  require every _, other in rates.base_rates { other <= base }
  require every _, other in tables.driver_factors { other <= driver }
  require every _, other in rates.limit_factors { other <= limit }
  require driver.units * limit.units <= Int.max_value()
  require nearest_cent(base.units * (driver.units * limit.units)) <= cents
  claim tables.has_no_premium_in(rates, cents)

  prove every _, b in tables.driver_factors {
    every _, c in rates.limit_factors { 0 <= b.units * c.units <= driver.units * limit.units }
  } by {
    products_grow(b.units, c.units, driver.units, limit.units)
  }

  prove every _, a in rates.base_rates {
    every _, b in tables.driver_factors {
      every _, c in rates.limit_factors { nearest_cent(a.units * (b.units * c.units)) <= cents }
    }
  } by {
    products_grow(a.units, b.units * c.units, base.units, driver.units * limit.units)
  }
}

// A version has one premium for each vehicle and coverage.
proof fn premiums_add_up(tables: Tables, version: Version, most: Int) {
  require most >= 0
  claim if tables.has_no_premium_above(most) {
    tables.cents_for(version) <= version.vehicles.size * version.coverages.size * most
  }

  claim every vehicle: Vehicle {
    every coverage: Coverage {
      if tables.has_no_premium_above(most) {
        tables.factors(version, vehicle, coverage) <= Int.max_value()
      }
    }
  }

  if not tables.has_no_premium_above(most) { return }
  coverages = version.coverages.entry_list()
  prove every _, vehicle in version.vehicles {
    tables.vehicle_cents(version, vehicle) <= most * coverages.size
  } by {
    sum_bounds(
      coverages,
      coverage => tables.premium_cents(version, vehicle, coverage.value),
      0,
      most,
    )
  }

  sum_bounds(
    version.vehicles.entry_list(),
    vehicle => tables.vehicle_cents(version, vehicle.value),
    0,
    most * coverages.size,
  )
}
