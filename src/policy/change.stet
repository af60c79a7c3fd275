// The changes that an endorsement can make, and what each one does.
part of policy

pub data NewClass { id: Text, class: Text }
pub data Assignment { vehicle: Text, driver: Text }

pub type Change =
  | add_vehicle(Vehicle)
  | remove_vehicle(Text)
  | reclassify_vehicle(NewClass)
  | assign_driver(Assignment)
  | add_driver(Driver)
  | remove_driver(Text)
  | reclassify_driver(NewClass)
  | add_coverage(Coverage)
  | remove_coverage(Text)
  | set_limit(Coverage)

internal fn Change.item_added(self) -> Item? {
  match self {
    :add_vehicle(new) => :vehicle(new.id)
    :add_driver(new) => :driver(new.id)
    :add_coverage(new) => :coverage(new.id)
    else => none
  }
}

// The vehicle or driver that it removes, whose id is then free for another. Coverages are left out,
// since the tables fix what their ids mean.
internal fn Change.item_freed(self) -> Item? {
  match self {
    :remove_vehicle(id) => :vehicle(id)
    :remove_driver(id) => :driver(id)
    else => none
  }
}

// What it needs the policy to have already.
internal fn Change.items_referred_to(self) -> List<Item> {
  claim every item: Item { result.has(item) == refers_to(self, item) }

  match self {
    :add_vehicle(new) => [:driver(new.driver)]
    :remove_vehicle(id) => [:vehicle(id)]
    :reclassify_vehicle(new) => [:vehicle(new.id)]
    :assign_driver(assignment) => [:vehicle(assignment.vehicle), :driver(assignment.driver)]
    :remove_driver(id) => [:driver(id)]
    :reclassify_driver(new) => [:driver(new.id)]
    :remove_coverage(id) => [:coverage(id)]
    :set_limit(coverage) => [:coverage(coverage.id)]
    :add_driver(_) | :add_coverage(_) => []
  }
}

internal fn Change.fields_set(self) -> List<(Field, Text)> {
  match self {
    :add_vehicle(new) => [
      (:vehicle_class(new.id), new.class),
      (:vehicle_driver(new.id), new.driver),
    ]
    :reclassify_vehicle(new) => [(:vehicle_class(new.id), new.class)]
    :assign_driver(assignment) => [(:vehicle_driver(assignment.vehicle), assignment.driver)]
    :add_driver(new) => [(:driver_class(new.id), new.class)]
    :reclassify_driver(new) => [(:driver_class(new.id), new.class)]
    :add_coverage(coverage) | :set_limit(coverage) => [(:limit(coverage.id), coverage.limit)]
    :remove_vehicle(_) | :remove_driver(_) | :remove_coverage(_) => []
  }
}

internal fn Change.fields_removed(self) -> List<Field> {
  match self {
    :remove_vehicle(id) => [:vehicle_class(id), :vehicle_driver(id)]
    :remove_driver(id) => [:driver_class(id)]
    :remove_coverage(id) => [:limit(id)]
    else => []
  }
}
