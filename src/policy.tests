import ./tests/samples {
  add_coverage, add_driver, add_vehicle, assign_driver, car_and_van, reclassify_driver,
  reclassify_vehicle, set_limit,
}

fn changed(changes: [Change]) -> Version { car_and_van().with_changes(changes) }

test "each kind of change does what it says" {
  version = changed([
    add_driver("bob", "standard"),
    reclassify_driver("bob", "young"),
    :remove_vehicle("van"),
    reclassify_vehicle("car", "cargo"),
    assign_driver("car", "bob"),
    :remove_driver("ann"),
    add_coverage("collision", "20k"),
    set_limit("collision", "50k"),
    :remove_coverage("liability"),
  ])

  expect version.vehicles.values() == [Vehicle { id: "car", class: "cargo", driver: "bob" }]
  expect version.drivers.values() == [Driver { id: "bob", class: "young" }]
  expect version.coverages.values() == [Coverage { id: "collision", limit: "50k" }]
}

test "a change to something that isn't there clashes" {
  expect changed([:remove_vehicle("bus")]) fails :missing(:vehicle("bus"))
  expect changed([reclassify_vehicle("bus", "cargo")]) fails :missing(:vehicle("bus"))
  expect changed([assign_driver("bus", "ann")]) fails :missing(:vehicle("bus"))
  expect changed([assign_driver("van", "bob")]) fails :missing(:driver("bob"))
  expect changed([add_vehicle("bus", "cargo", "bob")]) fails :missing(:driver("bob"))
  expect changed([:remove_driver("bob")]) fails :missing(:driver("bob"))
  expect changed([reclassify_driver("bob", "young")]) fails :missing(:driver("bob"))
  expect changed([:remove_coverage("collision")]) fails :missing(:coverage("collision"))
  expect changed([set_limit("collision", "50k")]) fails :missing(:coverage("collision"))
}

test "adding something twice clashes" {
  expect changed([add_vehicle("van", "sedan", "ann")]) fails :duplicate(:vehicle("van"))
  expect changed([add_driver("ann", "young")]) fails :duplicate(:driver("ann"))
  expect changed([add_coverage("liability", "300k")]) fails :duplicate(:coverage("liability"))
}

test "a driver can't leave while assigned to a vehicle" {
  expect changed([:remove_driver("ann")]) fails :still_assigned(Assignment {
    vehicle: "car",
    driver: "ann",
  })
}

test "a driver's vehicles are those that the earlier changes leave them" {
  // The first removal searches the fleet, and a later one uses the roster.
  guest: List<Change> = each([], [add_driver("cy", "young"), :remove_driver("cy")])
  hire = guest + [add_driver("bob", "young")]
  leave = Change.remove_driver("ann")
  expect changed(hire + [assign_driver("car", "bob"), :remove_vehicle("van"), leave]) succeeds
  (change, vehicle) = each(
    (assign_driver("car", "bob"), "van"),
    (Change.remove_vehicle("car"), "van"),
    (add_vehicle("bus", "cargo", "ann"), "bus"),
  )

  expect changed(hire + [change, leave]) fails :still_assigned(to) and to.vehicle == vehicle
}

test "each change sees the ones before it" {
  expect changed([:remove_vehicle("van"), assign_driver("van", "ann")]) fails :missing(
    :vehicle("van")
  )
  expect changed([:remove_vehicle("van"), add_vehicle("van", "cargo", "ann")]) == car_and_van()
}
