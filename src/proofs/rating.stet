part of rating

// No premium is above the one that has the largest base rate and factors.
proof fn largest_are_dearest(
  tables: Tables,
  rates: CoverageTable,
  base: Rate,
  driver: Factor,
  limit: Factor,
  cents: Int,
) {
  require every _, other in rates.base_rates { other <= base }
  require every _, other in tables.driver_factors { other <= driver }
  require every _, other in rates.limit_factors { other <= limit }
  require driver.units * limit.units <= Int.max_value()
  require nearest_cent(base.units * (driver.units * limit.units)) <= cents
  claim tables.has_no_premium_in(rates, cents)
}

// A version has one premium for each vehicle and coverage.
proof fn premiums_add_up(tables: Tables, version: Version, most: Int) {
  require most >= 0
  claim if tables.has_no_premium_above(most) {
    tables.cents_for(version) <= version.vehicles.size * version.coverages.size * most
  }

  claim every vehicle: Vehicle {
    every coverage: Coverage {
      if tables.has_no_premium_above(most) {
        tables.factors(version, vehicle, coverage) <= Int.max_value()
      }
    }
  }

  if not tables.has_no_premium_above(most) { return }
  coverages = version.coverages.entry_list()
  prove every _, vehicle in version.vehicles {
    tables.vehicle_cents(version, vehicle) <= most * coverages.size
  } by {
    sum_bounds(
      coverages,
      coverage => tables.premium_cents(version, vehicle, coverage.value),
      0,
      most,
    )
  }

  sum_bounds(
    version.vehicles.entry_list(),
    vehicle => tables.vehicle_cents(version, vehicle.value),
    0,
    most * coverages.size,
  )
}
