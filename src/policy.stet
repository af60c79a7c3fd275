// What a policy covers on one day, and the changes that lead from one version of it to the next.
import json { Json }

part policy_terms

pub data Vehicle { id: Text, class: Text, driver: Text }
pub data Driver { id: Text, class: Text }

// The limit is a label from the rating tables, such as "100000" or "100/300".
pub data Coverage { id: Text, limit: Text }

pub data NewClass { id: Text, class: Text }
pub data Assignment { vehicle: Text, driver: Text }

pub type Change =
  | add_vehicle(Vehicle)
  | remove_vehicle(Text)
  | reclassify_vehicle(NewClass)
  | assign_driver(Assignment)
  | add_driver(Driver)
  | remove_driver(Text)
  | reclassify_driver(NewClass)
  | add_coverage(Coverage)
  | remove_coverage(Text)
  | set_limit(Coverage)

// Something that is either on the policy or not.
pub type Item = vehicle(Text) | driver(Text) | coverage(Text)

Item is Json

Item is Shown {
  fn text(self) -> Text {
    match self {
      :vehicle(id) => "vehicle {id}"
      :driver(id) => "driver {id}"
      :coverage(id) => "coverage {id}"
    }
  }
}

// One value of a version. Between them, its fields say all that a version covers.
pub type Field = vehicle_class(Text) | vehicle_driver(Text) | driver_class(Text) | limit(Text)

Field is Json

Field is Shown {
  fn text(self) -> Text {
    match self {
      :vehicle_class(id) => "the class of vehicle {id}"
      :vehicle_driver(id) => "the driver of vehicle {id}"
      :driver_class(id) => "the class of driver {id}"
      :limit(id) => "the {id} limit"
    }
  }
}

// Why a change makes no sense for a version.
pub type Clash = missing(Item) | duplicate(Item) | still_assigned(Assignment)

Clash is Json

Clash is Shown {
  fn text(self) -> Text {
    match self {
      :missing(item) => "{item} is not on the policy"
      :duplicate(item) => "{item} is already on the policy"
      :still_assigned(to) => "driver {to.driver} is still assigned to vehicle {to.vehicle}"
    }
  }
}

pub type Version {
  pub readonly vehicles: Map<Text, Vehicle>,
  pub readonly drivers: Map<Text, Driver>,
  pub readonly coverages: Map<Text, Coverage>,
}
  claim every _, vehicle in @vehicles { @drivers.has(vehicle.driver) }
  claim every id, vehicle in @vehicles { vehicle.id == id }
  claim every id, driver in @drivers { driver.id == id }
  claim every id, coverage in @coverages { coverage.id == id }

pub fn Version.empty() -> Version {
  Version { vehicles: Map(), drivers: Map(), coverages: Map() }
}

pub fn Version.has(self, item: Item) -> Bool {
  match item {
    :vehicle(id) => @vehicles.has(id)
    :driver(id) => @drivers.has(id)
    :coverage(id) => @coverages.has(id)
  }
}

// Returns the version that the changes lead to, taken in order. It fails at the first one that
// makes no sense, so a caller never sees some of them without the rest.
pub fn Version.with_changes(self, changes: [Change]) -> Version fails Clash {
  // Changes that make sense are applied. They do what they say, and nothing else.
  claim succeeds == @allows(changes)
  claim if succeeds {
    every field: Field { result.value_of(field) == @value_after(changes, field) }
  }

  // The reason that's given is true of the first change that makes no sense.
  claim if fails clash {
    any at, change in changes {
      @allows(changes[..at]) and @is_clash(changes[..at], change, clash)
    }
  }

  // Referring to something that's gone is a clash, unless an earlier change has added it back.
  claim every item: Item {
    every at, change in changes {
      if refers_to(change, item)
          and not @has(item)
          and not changes[..at].any(earlier => adds(earlier, item)) {
        fails
      }
    }
  }

  var roster = Roster.new()
  @check(changes, edit roster)
  @changed(changes)
}

// Fails at the first change that makes no sense. It doesn't copy the version. The roster can go on
// to check other changes, to this version or to the one that these lead to.
internal fn Version.check(self, changes: [Change], edit roster: Roster) fails Clash {
  proved require roster.covers(self, [])
  claim succeeds == @allows(changes)
  claim if fails clash { @is_verdict(changes, clash) }
  claim roster.covers(self, [])
  claim if succeeds { roster.covers(self, changes) }

  // Referring to something that's gone is a clash, unless an earlier change has added it back.
  claim every item: Item {
    if relies_on(changes, item) and not @has(item) { fails }
  }

  var preview = Preview { version: self }
  for done, change in changes {
    invariant identical(preview.version, self) and preview.shows(changes[..done])

    // The roster serves whether or not the changes so far go on to be made.
    invariant roster.covers(self, []) and roster.covers_preview(preview)
    invariant every item: Item {
      if preview.has(item) and not @has(item) {
        changes[..done].any(earlier => adds(earlier, item))
      }
    }

    preview.check(change, edit roster)
    preview.record(change)
    roster.record(change)
  }
}

// Makes changes that have been checked.
internal fn Version.changed(take self, changes: [Change]) -> Version {
  proved require @allows(changes)
  claim every field: Field {
    result.value_of(field) == (old self).value_after(changes, field)
  }

  var next = self
  for change in changes { next.apply(change) }

  next
}

fn Version.apply(edit self, change: Change) {
  proved require every clash: Clash { not @is_clash([], change, clash) }
  claim every field: Field {
    @value_of(field) == changed_value((old self).value_of(field), change, field)
  }

  prove every id: Text {
    if refers_to(change, :driver(id)) { @drivers.has(id) }
  } by {
    prove not @is_clash([], change, :missing(:driver(id)))
  }

  prove every id, vehicle in @vehicles { change != :remove_driver(vehicle.driver) } by {
    prove not @is_clash([], change, :still_assigned(Assignment {
      vehicle: id,
      driver: vehicle.driver,
    }))
  }

  match change {
    :add_vehicle(vehicle) => @vehicles[vehicle.id] = vehicle
    :remove_vehicle(id) => @vehicles.swap_remove(id)
    :reclassify_vehicle(new) => @vehicles[new.id].class = new.class
    :assign_driver(assignment) => @vehicles[assignment.vehicle].driver = assignment.driver
    :add_driver(driver) => @drivers[driver.id] = driver
    :remove_driver(id) => @drivers.swap_remove(id)
    :reclassify_driver(new) => @drivers[new.id].class = new.class
    :add_coverage(coverage) | :set_limit(coverage) => @coverages[coverage.id] = coverage
    :remove_coverage(id) => @coverages.swap_remove(id)
  }
}

// What would be on the policy after some changes. The maps have just the ids that those touch.
type Preview {
  version: read Version,
  vehicles: Map<Str, Str?> = Map(),  // each one's driver, or none if it's gone
  drivers: Map<Str, Bool> = Map(),
  coverages: Map<Str, Bool> = Map(),
}

fn Preview.has(self, item: Item) -> Bool {
  match item {
    :vehicle(id) => @driver_of(id) is not none
    :driver(id) => @drivers.get(id) else @version.drivers.has(id)
    :coverage(id) => @coverages.get(id) else @version.coverages.has(id)
  }
}

fn Preview.driver_of(self, vehicle: Str) -> Str? {
  if @vehicles.get(vehicle) is some(driver) { return try driver }
  (try @version.vehicles.get(vehicle)).driver
}

fn Preview.check(self, change: Change, edit roster: Roster) fails Clash {
  proved require roster.covers(@version, []) and roster.covers_preview(self)
  claim roster.covers(@version, []) and roster.covers_preview(self)
  claim every earlier: List<Change> {
    if @shows(earlier) {
      if fails clash {
        @version.is_reason(earlier, change, clash)
      } else {
        every clash: Clash { not @version.is_clash(earlier, change, clash) }
      }
    }
  }

  match change {
    :add_vehicle(vehicle) => {
      @check_absent(:vehicle(vehicle.id))
      @check_present(:driver(vehicle.driver))
    }
    :remove_vehicle(id) => @check_present(:vehicle(id))
    :reclassify_vehicle(new) => @check_present(:vehicle(new.id))
    :assign_driver(assignment) => {
      @check_present(:vehicle(assignment.vehicle))
      @check_present(:driver(assignment.driver))
    }
    :add_driver(driver) => @check_absent(:driver(driver.id))
    :remove_driver(id) => {
      @check_present(:driver(id))
      if roster.first_vehicle(id, self) is some(vehicle) {
        fail Clash.still_assigned(Assignment { vehicle, driver: id })
      }
    }
    :reclassify_driver(new) => @check_present(:driver(new.id))
    :add_coverage(coverage) => @check_absent(:coverage(coverage.id))
    :remove_coverage(id) => @check_present(:coverage(id))
    :set_limit(coverage) => @check_present(:coverage(coverage.id))
  }
}

fn Preview.check_present(self, item: Item) {
  if not @has(item) { fail Clash.missing(item) }
}

fn Preview.check_absent(self, item: Item) {
  if @has(item) { fail Clash.duplicate(item) }
}

fn Preview.record(edit self, change: Change) {
  from change

  match change {
    :add_vehicle(vehicle) => @vehicles[vehicle.id] = vehicle.driver
    :remove_vehicle(id) => @vehicles[id] = none
    :assign_driver(assignment) => @vehicles[assignment.vehicle] = assignment.driver
    :add_driver(driver) => @drivers[driver.id] = true
    :remove_driver(id) => @drivers[id] = false
    :add_coverage(coverage) => @coverages[coverage.id] = true
    :remove_coverage(id) => @coverages[id] = false
    :reclassify_vehicle(_) | :reclassify_driver(_) | :set_limit(_) => {}
  }
}

// For each driver, the vehicles that may be theirs, so that removing one needn't search the fleet.
// Filling it in costs more than one search does, so that waits for a second removal.
internal type Roster { vehicles: Map<Text, Set<Text>>?, has_searched: Bool = false }

internal fn Roster.new() -> Roster { Roster { vehicles: none } }

fn Roster.record(edit self, change: Change) {
  claim every id: Text {
    every driver: Text {
      if (old self).lists(id, driver) or value_set(change, :vehicle_driver(id)) == driver {
        @lists(id, driver)
      }
    }
  }

  edit vehicles = @vehicles else return
  match change {
    :add_vehicle(new) => vehicles.get_or_insert(new.driver, Set()).add(new.id)
    :assign_driver(to) => vehicles.get_or_insert(to.driver, Set()).add(to.vehicle)
    else => {}
  }
}

// Of the driver's vehicles, this names the first by id, so that the map's order never shows.
fn Roster.first_vehicle(edit self, driver: Str, preview: Preview) -> Text? {
  proved require @covers(preview.version, []) and @covers_preview(preview)
  claim @covers(preview.version, []) and @covers_preview(preview)
  claim if result is some(first) { preview.driver_of(first) == driver }
  claim every id: Text {
    if preview.driver_of(id) == driver { result is some(first) and first <= id }
  }

  if not @has_searched {
    @has_searched = true
    return try preview.vehicles_of(driver).min()
  }

  if @vehicles is none { @vehicles = preview.vehicles_by_driver() }
  edit vehicles = @vehicles else return none
  edit ids = try vehicles.get(driver)

  // The changes may yet be set aside, so what's the driver's without them has to stay.
  ids.retain(
    id => preview.driver_of(id) == driver or preview.version.vehicles.get(id)?.driver == driver
  )
  ids.keys().filter(id => preview.driver_of(id) == driver).min()
}

fn Preview.vehicles_of(self, driver: Str) -> List<Str> {
  claim every id: Text { result.has(id) == (@driver_of(id) == driver) }

  var ids = List<Str>()
  for id, vehicle in @version.vehicles {
    invariant every found in ids { @driver_of(found) == driver }

    if vehicle.driver == driver and not @vehicles.has(id) { ids.push(id) }
  }

  for id, assigned in @vehicles {
    invariant every found in ids { @driver_of(found) == driver }

    if assigned == driver { ids.push(id) }
  }

  ids
}

fn Preview.vehicles_by_driver(self) -> Map<Text, Set<Text>> {
  spec roster = Roster { vehicles: result }
  claim roster.covers(@version, []) and roster.covers_preview(self)

  var vehicles = Map<Text, Set<Text>>()
  for id, vehicle in @version.vehicles { vehicles.get_or_insert(vehicle.driver, Set()).add(id) }
  for id, driver in @vehicles {
    if driver is some(name) { vehicles.get_or_insert(name, Set()).add(id) }
  }

  vehicles
}
