// Finds a driver's vehicles. This is only for speed: without it, a date that removes many drivers
// would search the fleet for each one.
part of policy

// For each driver, the vehicles that may be theirs, so that removing one needn't search the fleet.
// Filling it in costs more than one search does, so that waits for a second removal.
internal type Roster { vehicles: Map<Text, Set<Text>>?, has_searched: Bool = false }

internal fn Roster.new() -> Roster { Roster { vehicles: none } }

fn Roster.record(edit self, change: Change) {
  claim every id: Text {
    every driver: Text {
      if (old self).lists(id, driver) or value_set(change, :vehicle_driver(id)) == driver {
        @lists(id, driver)
      }
    }
  }

  edit vehicles = @vehicles else return
  match change {
    :add_vehicle(new) => vehicles.get_or_insert(new.driver, Set()).add(new.id)
    :assign_driver(to) => vehicles.get_or_insert(to.driver, Set()).add(to.vehicle)
    else => {}
  }
}

// Of the driver's vehicles, this names the first by id, so that the map's order never shows.
fn Roster.first_vehicle(edit self, driver: Str, preview: Preview) -> Text? {
  proved require @covers(preview.version, []) and @covers_preview(preview)
  claim @covers(preview.version, []) and @covers_preview(preview)
  claim if result is some(first) { preview.driver_of(first) == driver }
  claim every id: Text {
    if preview.driver_of(id) == driver { result is some(first) and first <= id }
  }

  if not @has_searched {
    @has_searched = true
    return try preview.vehicles_of(driver).min()
  }

  if @vehicles is none { @vehicles = preview.vehicles_by_driver() }
  edit vehicles = @vehicles else return none
  edit ids = try vehicles.get(driver)

  // The changes may yet be set aside, so what's the driver's without them has to stay.
  ids.retain(
    id => preview.driver_of(id) == driver or preview.version.vehicles.get(id)?.driver == driver
  )
  ids.keys().filter(id => preview.driver_of(id) == driver).min()
}
