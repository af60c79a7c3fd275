// What a policy covers on one day, and the changes that lead from one version of it to the next.
import json { Json }

pub data Vehicle { id: Text, class: Text, driver: Text }
pub data Driver { id: Text, class: Text }

// The limit is a label from the rating tables, such as "100000" or "100/300".
pub data Coverage { id: Text, limit: Text }

pub data NewClass { id: Text, class: Text }
pub data Assignment { vehicle: Text, driver: Text }

pub type Change =
  | add_vehicle(Vehicle)
  | remove_vehicle(Text)
  | reclassify_vehicle(NewClass)
  | assign_driver(Assignment)
  | add_driver(Driver)
  | remove_driver(Text)
  | reclassify_driver(NewClass)
  | add_coverage(Coverage)
  | remove_coverage(Text)
  | set_limit(Coverage)

// Something that is either on the policy or not.
pub type Item = vehicle(Text) | driver(Text) | coverage(Text)

Item is Json

Item is Shown {
  fn text(self) -> Text {
    match self {
      :vehicle(id) => "vehicle {id}"
      :driver(id) => "driver {id}"
      :coverage(id) => "coverage {id}"
    }
  }
}

// Why a change makes no sense for a version.
pub type Clash = missing(Item) | duplicate(Item) | still_assigned(Assignment)

Clash is Json

Clash is Shown {
  fn text(self) -> Text {
    match self {
      :missing(item) => "{item} is not on the policy"
      :duplicate(item) => "{item} is already on the policy"
      :still_assigned(to) => "driver {to.driver} is still assigned to vehicle {to.vehicle}"
    }
  }
}

// Each map's key is its value's id.
pub type Version {
  pub readonly vehicles: Map<Text, Vehicle>,
  pub readonly drivers: Map<Text, Driver>,
  pub readonly coverages: Map<Text, Coverage>,
}
  claim every _, vehicle in @vehicles { @drivers.has(vehicle.driver) }

pub fn Version.empty() -> Version {
  Version { vehicles: Map(), drivers: Map(), coverages: Map() }
}

pub fn Version.has(self, item: Item) -> Bool {
  match item {
    :vehicle(id) => @vehicles.has(id)
    :driver(id) => @drivers.has(id)
    :coverage(id) => @coverages.has(id)
  }
}

// Returns the version that the changes lead to, taken in order. It fails at the first one that
// makes no sense, so a caller never sees some of them without the rest.
pub fn Version.with_changes(self, changes: [Change]) -> Version fails Clash {
  // Referring to something that's gone is a clash, unless an earlier change has added it back.
  claim every item: Item {
    every at, change in changes {
      if refers_to(change, item)
          and not @has(item)
          and not changes[..at].any(earlier => adds(earlier, item)) {
        fails
      }
    }
  }

  var next = copy self
  for done, change in changes {
    invariant every item: Item {
      if next.has(item) and not @has(item) { changes[..done].any(earlier => adds(earlier, item)) }
    }

    next.apply(change)
  }

  next
}

// Whether the change speaks of the item as something that the policy already has.
pub spec fn refers_to(change: Change, item: Item) -> Bool {
  match item {
    :vehicle(id) => match change {
      :remove_vehicle(removed) => removed == id
      :reclassify_vehicle(new) => new.id == id
      :assign_driver(assignment) => assignment.vehicle == id
      else => false
    }
    :driver(id) => match change {
      :add_vehicle(vehicle) => vehicle.driver == id
      :assign_driver(assignment) => assignment.driver == id
      :remove_driver(removed) => removed == id
      :reclassify_driver(new) => new.id == id
      else => false
    }
    :coverage(id) => match change {
      :remove_coverage(removed) => removed == id
      :set_limit(coverage) => coverage.id == id
      else => false
    }
  }
}

pub spec fn adds(change: Change, item: Item) -> Bool {
  match item {
    :vehicle(id) => change is :add_vehicle(vehicle) and vehicle.id == id
    :driver(id) => change is :add_driver(driver) and driver.id == id
    :coverage(id) => change is :add_coverage(coverage) and coverage.id == id
  }
}

fn Version.apply(edit self, change: Change) fails Clash {
  claim every item: Item {
    if refers_to(change, item) and not (old self).has(item) { fails }
  }

  claim every item: Item {
    if @has(item) and not (old self).has(item) { adds(change, item) }
  }

  match change {
    :add_vehicle(vehicle) => {
      @check_absent(:vehicle(vehicle.id))
      @check_present(:driver(vehicle.driver))
      @vehicles[vehicle.id] = vehicle
    }
    :remove_vehicle(id) => {
      @check_present(:vehicle(id))
      @vehicles.swap_remove(id)
    }
    :reclassify_vehicle(new) => {
      @check_present(:vehicle(new.id))
      @vehicles[new.id].class = new.class
    }
    :assign_driver(assignment) => {
      @check_present(:vehicle(assignment.vehicle))
      @check_present(:driver(assignment.driver))
      @vehicles[assignment.vehicle].driver = assignment.driver
    }
    :add_driver(driver) => {
      @check_absent(:driver(driver.id))
      @drivers[driver.id] = driver
    }
    :remove_driver(id) => {
      @check_present(:driver(id))
      @check_unassigned(id)
      @drivers.swap_remove(id)
    }
    :reclassify_driver(new) => {
      @check_present(:driver(new.id))
      @drivers[new.id].class = new.class
    }
    :add_coverage(coverage) => {
      @check_absent(:coverage(coverage.id))
      @coverages[coverage.id] = coverage
    }
    :remove_coverage(id) => {
      @check_present(:coverage(id))
      @coverages.swap_remove(id)
    }
    :set_limit(coverage) => {
      @check_present(:coverage(coverage.id))
      @coverages[coverage.id] = coverage
    }
  }
}

fn Version.check_present(self, item: Item) {
  if not @has(item) { fail Clash.missing(item) }
}

fn Version.check_absent(self, item: Item) {
  if @has(item) { fail Clash.duplicate(item) }
}

// Of several vehicles, this names the first by id, so that the map's order never shows.
fn Version.check_unassigned(self, driver: Str) {
  driven = @vehicles.values().filter(vehicle => vehicle.driver == driver)
  if driven.min_by(vehicle => vehicle.id[..]) is some(first) {
    fail Clash.still_assigned(Assignment { vehicle: first.id, driver })
  }
}
