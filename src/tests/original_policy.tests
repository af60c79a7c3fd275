// A ledger starts from the policy as it was issued, if that makes sense and the tables can price
// it.
import ../ledger { Ledger, Policy }
import ../policy { Coverage, Driver, Vehicle }
import ../rating { Tables }
import ./samples { issued, ledger_after, prices, tables, tables_with_cargo_rate, year }

// One of the short lists of these ids, in which one may come twice.
fn each_list(first: Str, second: Str) -> List<Text> {
  ids: List<Text> = [first, second]
  List.filled_by(each(0..=3), _ => ids[each(0..2)])
}

fn are_distinct(ids: [Text]) -> Bool { Set.of(ids).size == ids.size }

test "a policy with no endorsements is one stretch at its original premium" {
  book = ledger_after([])
  expect book.original_premium == 1095
  expect prices(book) == ["2026-01-01 1095.00"]
}

test "an original policy that makes no sense is refused" {
  expect Ledger.new(tables(), Policy { ..issued(), drivers: [] }) fails :invalid_policy(
    :missing(:driver("ann"))
  )
  expect Ledger.new(tables(), Policy {
    ..issued(),
    vehicles: issued().vehicles + issued().vehicles,
  }) fails :invalid_policy(:duplicate(:vehicle("van")))

  expect Ledger.new(Tables { ..tables(), coverages: Map() }, issued()) fails :unrated(
    :coverage("liability")
  )
}

test "an original policy is refused unless the tables can price it, even with more coverage" {
  var partial = tables()
  partial.coverages["collision"].base_rates.swap_remove("cargo")
  expect Ledger.new(partial, issued()) fails :unrated(:vehicle_class("cargo", "collision"))

  expect Ledger.new(tables_with_cargo_rate(10_000_000_000), issued()) fails :unrated(:too_large)
}

test "an original policy is accepted if its ids differ and it has each vehicle's driver" {
  (people, fleet) = (each_list("bob", "ann"), each_list("van", "car"))
  covered = each_list("liability", "collision")
  policy = Policy {
    term: year(),
    drivers: people.map(id => Driver { id, class: "young" }),
    vehicles: fleet.map(id => Vehicle {
      id,
      class: "cargo",
      driver: if id == "van" { "bob" } else { "ann" },
    }),
    coverages: covered.map(id => Coverage {
      id,
      limit: if id == "liability" { "300k" } else { "20k" },
    }),
  }

  has_drivers = policy.vehicles.all(vehicle => people.has(vehicle.driver))
  if are_distinct(people) and are_distinct(fleet) and are_distinct(covered) and has_drivers {
    original = Ledger.new(tables(), policy).original
    expect original.drivers.values() == policy.drivers
    expect original.vehicles.values() == policy.vehicles
    expect original.coverages.values() == policy.coverages
  } else {
    expect Ledger.new(tables(), policy) fails :invalid_policy(_)
  }
}
