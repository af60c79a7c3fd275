import ./tests/samples {
  add_coverage, add_driver, add_vehicle, assign_driver, car_and_van, reclassify_driver,
  reclassify_vehicle, set_limit, tables, tables_with_cargo_rate,
}

fn rate_after(changes: [Change]) -> Rate { tables().rate(car_and_van().with_changes(changes)) }

test "a rate adds up each coverage of each vehicle" {
  expect rate_after([]) == 1095
  expect rate_after([set_limit("liability", "500k")]) == 2190
  expect rate_after([add_coverage("collision", "20k")]) == 1528.34
  expect rate_after([:remove_vehicle("van"), :remove_vehicle("car")]) == 0
}

test "a driver's factor applies to the vehicles assigned to them" {
  expect rate_after([add_driver("bob", "young")]) == 1095
  expect rate_after([add_driver("bob", "young"), assign_driver("van", "bob")]) == 1460
}

test "a premium is rounded once, with half a cent going up" {
  expect apply_factors(100.01, 1.5, 1) == 150.02
  expect apply_factors(0.03, 1.5, 1) == 0.05
  expect apply_factors(0.01, 1.5, 1.5) == 0.02
  expect apply_factors(333.33, 1.5, 1.2345) == 617.24
}

test "what the tables don't list is refused" {
  expect tables().check(add_driver("bob", "old")) fails :driver_class("old")
  expect tables().check(reclassify_driver("ann", "old")) fails :driver_class("old")
  expect tables().check(add_vehicle("bus", "bus", "ann")) fails :vehicle_class("bus", "liability")
  expect tables().check(reclassify_vehicle("van", "bus")) fails :vehicle_class("bus", "liability")
  expect tables().check(add_coverage("glass", "1k")) fails :coverage("glass")
  expect tables().check(:remove_coverage("glass")) fails :coverage("glass")
  expect tables().check(set_limit("liability", "1k")) fails :limit(_)
  expect rate_after([reclassify_driver("ann", "old")]) fails :driver_class("old")
}

test "a vehicle class needs a rate for every coverage" {
  var partial = tables()
  partial.coverages["liability"].base_rates["bus"] = 900
  expect partial.check(add_vehicle("bus", "bus", "ann")) fails :vehicle_class("bus", "collision")
}

test "a premium that is too large is refused" {
  huge = tables_with_cargo_rate(10_000_000_000)
  expect huge.rate(car_and_van().with_changes([:remove_vehicle("car")])) == 10_000_000_000
  expect huge.rate(car_and_van()) fails :too_large
  expect huge.rate(car_and_van()
    .with_changes([:remove_vehicle("car"), set_limit("liability", "300k")])) fails :too_large
  expect apply_factors(1, 900_000_000_000_000, 900_000_000_000_000) is none
}
