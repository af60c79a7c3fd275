// Finds a driver's vehicles. This is only for speed: without it, a date that removes many drivers
// would search the fleet for each one.
part of policy

// Filling in a roster costs more than one search does, so that waits for a second removal.
internal type Roster = unused | searched_once | filled(VehiclesByDriver)

// For each driver, the vehicles that may be theirs. It can have too many, but misses none.
type VehiclesByDriver = Map<Text, Set<Text>>

fn Roster.record(edit self, change: Change) {
  claim every id: Text {
    every driver: Text {
      if (old self).lists(id, driver) or value_set(change, :vehicle_driver(id)) == driver {
        @lists(id, driver)
      }
    }
  }

  :filled(vehicles) = edit self else return
  match change {
    :add_vehicle(new) => vehicles.get_or_insert(new.driver, Set()).add(new.id)
    :assign_driver(to) => vehicles.get_or_insert(to.driver, Set()).add(to.vehicle)
    else => {}
  }
}

// Of the driver's vehicles, this names the first by id, so that the map's order never shows.
fn Roster.first_vehicle(edit self, driver: Str, preview: Preview) -> Text? {
  proved require @covers(preview.version, []) and @covers_preview(preview)
  claim @covers(preview.version, []) and @covers_preview(preview)
  claim if result is some(first) { preview.driver_of(first) == driver }
  claim every id: Text {
    if preview.driver_of(id) == driver { result is some(first) and first <= id }
  }

  match edit self {
    :unused => {
      self = :searched_once
      try preview.vehicles_of(driver).min()
    }
    :searched_once => {
      var vehicles = preview.vehicles_by_driver()
      first = first_listed(edit vehicles, driver, preview)
      self = :filled(vehicles)
      first
    }
    :filled(vehicles) => first_listed(edit vehicles, driver, preview)
  }
}

// It also drops the vehicles that are no longer the driver's, so that they aren't looked at again.
fn first_listed(edit vehicles: VehiclesByDriver, driver: Str, preview: Preview) -> Text? {
  edit ids = try vehicles.get(driver)

  // The changes may yet be set aside, so what's the driver's without them has to stay.
  ids.retain(
    id => preview.driver_of(id) == driver or preview.version.vehicles.get(id)?.driver == driver
  )
  ids.keys().filter(id => preview.driver_of(id) == driver).min()
}
