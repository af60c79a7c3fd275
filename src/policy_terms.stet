// What each change means, in the terms that claims use. The program calls none of these.
part of policy

// It's none if the field's item isn't on the policy.
pub spec fn Version.value_of(self, field: Field) -> Text? {
  match field {
    :vehicle_class(id) => @vehicles.get(id)?.class
    :vehicle_driver(id) => @vehicles.get(id)?.driver
    :driver_class(id) => @drivers.get(id)?.class
    :limit(id) => @coverages.get(id)?.limit
  }
}

// A field keeps its value until a change sets it or removes its item. With no changes, this is the
// version's own value.
pub spec fn Version.value_after(self, changes: [Change], field: Field) -> Text? {
  last = changes.last() else return @value_of(field)
  changed_value(@value_after(changes[..changes.size - 1], field), last, field)
}

pub spec fn changed_value(before: Text?, change: Change, field: Field) -> Text? {
  if removes(change, field) { none } else { value_set(change, field) else before }
}

pub spec fn value_set(change: Change, field: Field) -> Text? {
  match field {
    :vehicle_class(id) => match change {
      :add_vehicle(vehicle) if vehicle.id == id => vehicle.class
      :reclassify_vehicle(new) if new.id == id => new.class
      else => none
    }
    :vehicle_driver(id) => match change {
      :add_vehicle(vehicle) if vehicle.id == id => vehicle.driver
      :assign_driver(assignment) if assignment.vehicle == id => assignment.driver
      else => none
    }
    :driver_class(id) => match change {
      :add_driver(driver) if driver.id == id => driver.class
      :reclassify_driver(new) if new.id == id => new.class
      else => none
    }
    :limit(id) => match change {
      :add_coverage(coverage) | :set_limit(coverage) if coverage.id == id => coverage.limit
      else => none
    }
  }
}

pub spec fn removes(change: Change, field: Field) -> Bool {
  match field {
    :vehicle_class(id) | :vehicle_driver(id) => change == :remove_vehicle(id)
    :driver_class(id) => change == :remove_driver(id)
    :limit(id) => change == :remove_coverage(id)
  }
}

// Whether the clash is true of a change that follows some earlier ones. A change makes sense if no
// clash is true of it.
pub spec fn Version.is_clash(self, earlier: [Change], change: Change, clash: Clash) -> Bool {
  match clash {
    :missing(item) => refers_to(change, item) and not @has_after(earlier, item)
    :duplicate(item) => adds(change, item) and @has_after(earlier, item)
    :still_assigned(to) => change == :remove_driver(to.driver)
      and @value_after(earlier, :vehicle_driver(to.vehicle)) == to.driver
  }
}

pub spec fn Version.has_after(self, changes: [Change], item: Item) -> Bool {
  match item {
    :vehicle(id) => @value_after(changes, :vehicle_class(id)) is not none
    :driver(id) => @value_after(changes, :driver_class(id)) is not none
    :coverage(id) => @value_after(changes, :limit(id)) is not none
  }
}

// Whether each of the changes makes sense after those before it.
pub spec fn Version.allows(self, changes: [Change]) -> Bool {
  every at, change in changes {
    every clash: Clash { not @is_clash(changes[..at], change, clash) }
  }
}

// There's no clash if the changes make sense, and otherwise it's the reason why the first doesn't.
pub spec fn Version.is_verdict(self, changes: [Change], verdict: Clash?) -> Bool {
  clash = verdict else return @allows(changes)
  any at, change in changes {
    @allows(changes[..at]) and @is_reason(changes[..at], change, clash)
  }
}

// Of the clashes that are true of the change, this one comes first.
pub spec fn Version.is_reason(self, earlier: [Change], change: Change, clash: Clash) -> Bool {
  @is_clash(earlier, change, clash) and every other: Clash {
    if @is_clash(earlier, change, other) { not comes_before(other, clash) }
  }
}

// A change's vehicle is checked before its driver, and a driver's vehicles in order of id.
pub spec fn comes_before(first: Clash, second: Clash) -> Bool {
  match second {
    :missing(:driver(_)) => first is :missing(:vehicle(_)) | :duplicate(_)
    :still_assigned(to) => first is not :still_assigned(other) or other.vehicle < to.vehicle
    else => false
  }
}

// Whether the change speaks of the item as something that the policy already has.
pub spec fn refers_to(change: Change, item: Item) -> Bool {
  match item {
    :vehicle(id) => match change {
      :remove_vehicle(removed) => removed == id
      :reclassify_vehicle(new) => new.id == id
      :assign_driver(assignment) => assignment.vehicle == id
      else => false
    }
    :driver(id) => match change {
      :add_vehicle(vehicle) => vehicle.driver == id
      :assign_driver(assignment) => assignment.driver == id
      :remove_driver(removed) => removed == id
      :reclassify_driver(new) => new.id == id
      else => false
    }
    :coverage(id) => match change {
      :remove_coverage(removed) => removed == id
      :set_limit(coverage) => coverage.id == id
      else => false
    }
  }
}

pub spec fn adds(change: Change, item: Item) -> Bool {
  match item {
    :vehicle(id) => change is :add_vehicle(vehicle) and vehicle.id == id
    :driver(id) => change is :add_driver(driver) and driver.id == id
    :coverage(id) => change is :add_coverage(coverage) and coverage.id == id
  }
}

// Whether the changes speak of the item as something that the policy had before any of them.
pub spec fn relies_on(changes: [Change], item: Item) -> Bool {
  any at, change in changes {
    refers_to(change, item) and not changes[..at].any(earlier => adds(earlier, item))
  }
}

// Whether the item is a vehicle or a driver, and one of the changes removes it. Its id may mean
// another one from then on, whereas the tables fix what a coverage's means.
pub spec fn frees_id(changes: [Change], item: Item) -> Bool {
  match item {
    :vehicle(id) => changes.has(:remove_vehicle(id))
    :driver(id) => changes.has(:remove_driver(id))
    :coverage(_) => false
  }
}

// Whether the changes remove the vehicle or driver, and then add its id again.
pub spec fn swaps(changes: [Change], item: Item) -> Bool {
  any at, change in changes { adds(change, item) and frees_id(changes[..at], item) }
}

// It's a preview of these changes to its version.
spec fn Preview.shows(self, changes: [Change]) -> Bool {
  (every item: Item { @has(item) == @version.has_after(changes, item) }) and every id: Text {
    @driver_of(id) == @version.value_after(changes, :vehicle_driver(id))
  }
}

// The vehicle is among the driver's, unless the roster has yet to be filled in.
spec fn Roster.lists(self, vehicle: Text, driver: Text) -> Bool {
  :filled(vehicles) = self else return true
  vehicles.get(driver) is some(ids) and ids.has(vehicle)
}

// The roster misses no vehicle that the version has after these changes.
pub spec fn Roster.covers(self, version: Version, changes: [Change]) -> Bool {
  every id: Text {
    if version.value_after(changes, :vehicle_driver(id)) is some(driver) { @lists(id, driver) }
  }
}

spec fn Roster.covers_preview(self, preview: Preview) -> Bool {
  every id: Text {
    if preview.driver_of(id) is some(driver) { @lists(id, driver) }
  }
}
