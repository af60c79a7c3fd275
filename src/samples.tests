// The policy that the tests share, and short ways to write changes to it.
import ./policy { Assignment, Change, Coverage, Driver, NewClass, Vehicle, Version }

pub fn add_vehicle(id: Str, class: Str, driver: Str) -> Change {
  :add_vehicle(Vehicle { id, class, driver })
}

pub fn reclassify_vehicle(id: Str, class: Str) -> Change {
  :reclassify_vehicle(NewClass { id, class })
}

pub fn assign_driver(vehicle: Str, driver: Str) -> Change {
  :assign_driver(Assignment { vehicle, driver })
}

pub fn add_driver(id: Str, class: Str) -> Change { :add_driver(Driver { id, class }) }

pub fn reclassify_driver(id: Str, class: Str) -> Change {
  :reclassify_driver(NewClass { id, class })
}

pub fn add_coverage(id: Str, limit: Str) -> Change { :add_coverage(Coverage { id, limit }) }
pub fn set_limit(id: Str, limit: Str) -> Change { :set_limit(Coverage { id, limit }) }

// Ann drives a car and a van, which have liability coverage.
pub fn car_and_van() -> Version {
  Version.empty().with_changes([
    add_driver("ann", "standard"),
    add_vehicle("van", "cargo", "ann"),
    add_vehicle("car", "sedan", "ann"),
    add_coverage("liability", "100k"),
  ])
}
