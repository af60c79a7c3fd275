// A version of a policy, which is what it covers on one day, and how changes lead to the next one.
// The changes themselves are in policy/change.stet.
import json { Json }

part policy/change, policy/preview, policy/roster, policy_terms

pub data Vehicle { id: Text, class: Text, driver: Text }
pub data Driver { id: Text, class: Text }

// The limit is a label from the rating tables, such as "100000" or "100/300".
pub data Coverage { id: Text, limit: Text }

// Something that is either on the policy or not.
pub type Item = vehicle(Text) | driver(Text) | coverage(Text)

Item is Json

Item is Shown {
  fn text(self) -> Text {
    match self {
      :vehicle(id) => "vehicle {id}"
      :driver(id) => "driver {id}"
      :coverage(id) => "coverage {id}"
    }
  }
}

// One value of a version. Between them, its fields say all that a version covers.
pub type Field = vehicle_class(Text) | vehicle_driver(Text) | driver_class(Text) | limit(Text)

Field is Json

Field is Shown {
  fn text(self) -> Text {
    match self {
      :vehicle_class(id) => "the class of vehicle {id}"
      :vehicle_driver(id) => "the driver of vehicle {id}"
      :driver_class(id) => "the class of driver {id}"
      :limit(id) => "the {id} limit"
    }
  }
}

// Why a change makes no sense for a version.
pub type Clash = missing(Item) | duplicate(Item) | still_assigned(Assignment)

Clash is Json

Clash is Shown {
  fn text(self) -> Text {
    match self {
      :missing(item) => "{item} is not on the policy"
      :duplicate(item) => "{item} is already on the policy"
      :still_assigned(to) => "driver {to.driver} is still assigned to vehicle {to.vehicle}"
    }
  }
}

pub type Version {
  pub readonly vehicles: Map<Text, Vehicle>,
  pub readonly drivers: Map<Text, Driver>,
  pub readonly coverages: Map<Text, Coverage>,
}
  claim every _, vehicle in @vehicles { @drivers.has(vehicle.driver) }
  claim every id, vehicle in @vehicles { vehicle.id == id }
  claim every id, driver in @drivers { driver.id == id }
  claim every id, coverage in @coverages { coverage.id == id }

pub fn Version.empty() -> Version {
  Version { vehicles: Map(), drivers: Map(), coverages: Map() }
}

pub fn Version.has(self, item: Item) -> Bool {
  match item {
    :vehicle(id) => @vehicles.has(id)
    :driver(id) => @drivers.has(id)
    :coverage(id) => @coverages.has(id)
  }
}

// Checks the changes, and then returns the version that they lead to, taken in order. It fails at
// the first one that makes no sense, so a caller never sees some of them without the rest.
pub fn Version.with_changes(self, changes: [Change]) -> Version fails Clash {
  // Changes that make sense are applied. They do what they say, and nothing else.
  claim succeeds == @allows(changes)
  claim if succeeds {
    every field: Field { result.value_of(field) == @value_after(changes, field) }
  }

  // The reason that's given is true of the first change that makes no sense.
  claim if fails clash {
    any at, change in changes {
      @allows(changes[..at]) and @is_clash(changes[..at], change, clash)
    }
  }

  // Referring to something that's gone is a clash, unless an earlier change has added it back.
  claim every item: Item {
    every at, change in changes {
      if refers_to(change, item)
          and not @has(item)
          and not changes[..at].any(earlier => adds(earlier, item)) {
        fails
      }
    }
  }

  var roster = Roster.unused
  @check(changes, edit roster)
  @with_changes_unchecked(changes)
}

// Fails at the first change that makes no sense. It doesn't copy the version. The roster can go on
// to check other changes, to this version or to the one that these lead to.
internal fn Version.check(self, changes: [Change], edit roster: Roster) fails Clash {
  proved require roster.covers(self, [])
  claim succeeds == @allows(changes)
  claim if fails clash { @is_verdict(changes, clash) }
  claim roster.covers(self, [])
  claim if succeeds { roster.covers(self, changes) }

  // Referring to something that's gone is a clash, unless an earlier change has added it back.
  claim every item: Item {
    if relies_on(changes, item) and not @has(item) { fails }
  }

  var preview = Preview { version: self }
  for done, change in changes {
    invariant identical(preview.version, self) and preview.shows(changes[..done])

    // The roster serves whether or not the changes so far go on to be made.
    invariant roster.covers(self, []) and roster.covers_preview(preview)
    invariant every item: Item {
      if preview.has(item) and not @has(item) {
        changes[..done].any(earlier => adds(earlier, item))
      }
    }

    preview.check(change, edit roster)
    preview.record(change)
    roster.record(change)
  }
}

// Makes the changes without checking them, so the caller has to know that they make sense.
internal fn Version.with_changes_unchecked(take self, changes: [Change]) -> Version {
  proved require @allows(changes)
  claim every field: Field {
    result.value_of(field) == (old self).value_after(changes, field)
  }

  var next = self
  for change in changes { next.apply_unchecked(change) }

  next
}

fn Version.apply_unchecked(edit self, change: Change) {
  proved require every clash: Clash { not @is_clash([], change, clash) }
  claim every field: Field {
    @value_of(field) == changed_value((old self).value_of(field), change, field)
  }

  prove every id: Text {
    if refers_to(change, :driver(id)) { @drivers.has(id) }
  } by {
    prove not @is_clash([], change, :missing(:driver(id)))
  }

  prove every id, vehicle in @vehicles { change != :remove_driver(vehicle.driver) } by {
    prove not @is_clash([], change, :still_assigned(Assignment {
      vehicle: id,
      driver: vehicle.driver,
    }))
  }

  match change {
    :add_vehicle(vehicle) => @vehicles[vehicle.id] = vehicle
    :remove_vehicle(id) => @vehicles.swap_remove(id)
    :reclassify_vehicle(new) => @vehicles[new.id].class = new.class
    :assign_driver(assignment) => @vehicles[assignment.vehicle].driver = assignment.driver
    :add_driver(driver) => @drivers[driver.id] = driver
    :remove_driver(id) => @drivers.swap_remove(id)
    :reclassify_driver(new) => @drivers[new.id].class = new.class
    :add_coverage(coverage) | :set_limit(coverage) => @coverages[coverage.id] = coverage
    :remove_coverage(id) => @coverages.swap_remove(id)
  }
}
