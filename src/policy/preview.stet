// Checks changes against a version without copying it. This is only for speed: a large fleet costs
// more to copy than an endorsement's changes do to check.
part of policy

// What would be on the policy after some changes. The maps have just the ids that those touch.
type Preview {
  version: read Version,
  vehicles: Map<Str, Str?> = Map(),  // each one's driver, or none if it's gone
  drivers: Map<Str, Bool> = Map(),
  coverages: Map<Str, Bool> = Map(),
}

fn Preview.has(self, item: Item) -> Bool {
  match item {
    :vehicle(id) => @driver_of(id) is not none
    :driver(id) => @drivers.get(id) else @version.drivers.has(id)
    :coverage(id) => @coverages.get(id) else @version.coverages.has(id)
  }
}

fn Preview.driver_of(self, vehicle: Str) -> Str? {
  if @vehicles.get(vehicle) is some(driver) { return try driver }
  (try @version.vehicles.get(vehicle)).driver
}

fn Preview.check(self, change: Change, edit roster: Roster) fails Clash {
  proved require roster.covers(@version, []) and roster.covers_preview(self)
  claim roster.covers(@version, []) and roster.covers_preview(self)
  claim every earlier: List<Change> {
    if @shows(earlier) {
      if fails clash {
        @version.is_reason(earlier, change, clash)
      } else {
        every clash: Clash { not @version.is_clash(earlier, change, clash) }
      }
    }
  }

  match change {
    :add_vehicle(vehicle) => {
      @check_absent(:vehicle(vehicle.id))
      @check_present(:driver(vehicle.driver))
    }
    :remove_vehicle(id) => @check_present(:vehicle(id))
    :reclassify_vehicle(new) => @check_present(:vehicle(new.id))
    :assign_driver(assignment) => {
      @check_present(:vehicle(assignment.vehicle))
      @check_present(:driver(assignment.driver))
    }
    :add_driver(driver) => @check_absent(:driver(driver.id))
    :remove_driver(id) => {
      @check_present(:driver(id))
      if roster.first_vehicle(id, self) is some(vehicle) {
        fail Clash.still_assigned(Assignment { vehicle, driver: id })
      }
    }
    :reclassify_driver(new) => @check_present(:driver(new.id))
    :add_coverage(coverage) => @check_absent(:coverage(coverage.id))
    :remove_coverage(id) => @check_present(:coverage(id))
    :set_limit(coverage) => @check_present(:coverage(coverage.id))
  }
}

fn Preview.check_present(self, item: Item) {
  if not @has(item) { fail Clash.missing(item) }
}

fn Preview.check_absent(self, item: Item) {
  if @has(item) { fail Clash.duplicate(item) }
}

fn Preview.record(edit self, change: Change) {
  from change

  match change {
    :add_vehicle(vehicle) => @vehicles[vehicle.id] = vehicle.driver
    :remove_vehicle(id) => @vehicles[id] = none
    :assign_driver(assignment) => @vehicles[assignment.vehicle] = assignment.driver
    :add_driver(driver) => @drivers[driver.id] = true
    :remove_driver(id) => @drivers[id] = false
    :add_coverage(coverage) => @coverages[coverage.id] = true
    :remove_coverage(id) => @coverages[id] = false
    :reclassify_vehicle(_) | :reclassify_driver(_) | :set_limit(_) => {}
  }
}

fn Preview.vehicles_of(self, driver: Str) -> List<Str> {
  claim every id: Text { result.has(id) == (@driver_of(id) == driver) }

  var ids = List<Str>()
  for id, vehicle in @version.vehicles {
    invariant every found in ids { @driver_of(found) == driver }

    if vehicle.driver == driver and not @vehicles.has(id) { ids.push(id) }
  }

  for id, assigned in @vehicles {
    invariant every found in ids { @driver_of(found) == driver }

    if assigned == driver { ids.push(id) }
  }

  ids
}

fn Preview.vehicles_by_driver(self) -> VehiclesByDriver {
  spec roster = Roster.filled(result)
  claim roster.covers(@version, []) and roster.covers_preview(self)

  var vehicles = VehiclesByDriver()
  for id, vehicle in @version.vehicles { vehicles.get_or_insert(vehicle.driver, Set()).add(id) }
  for id, driver in @vehicles {
    if driver is some(name) { vehicles.get_or_insert(name, Set()).add(id) }
  }

  vehicles
}
