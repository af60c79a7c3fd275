import ./tests/samples {
  add_vehicle, assign_driver, bob_takes_van, bus_bought, buy_van, endorsement, issued, ledger_after,
  liability, limit_raised, reclassify_vehicle, sell_van, set_limit, tables_with_cargo_rate,
  van_sold, year,
}

test "a refused endorsement changes nothing" {
  var book = ledger_after([limit_raised()])
  expect book.endorse(endorsement("limit", "02-01", [])) fails :duplicate_id
  expect book.endorse(Endorsement { ..van_sold(), effective: year().end }) fails :outside_term(_)
  expect book.endorse(Endorsement {
    ..van_sold(),
    effective: Date { year: 2025, month: 12, day: 31 },
  }) fails :outside_term(_)

  expect book.endorse(endorsement("typo", "02-01", [
    reclassify_vehicle("bus", "crago"),
  ])) fails :unrated(:vehicle_class("crago", _))
  expect book == ledger_after([limit_raised()])
}

test "an id is used up even if it was set aside, and is compared exactly" {
  var book = ledger_after([van_sold(), bob_takes_van()])
  expect book.endorse(endorsement("bob", "02-01", [])) fails :duplicate_id
  expect book.endorse(endorsement(each("Bob", "bob ", ""), "02-01", [])) succeeds
}

test "a name that the tables lack is refused however far into an endorsement it is" {
  var book = ledger_after([])
  changes = List.filled(300, assign_driver("bus", "ann")) + [set_limit("liability", "100K")]
  expect book.endorse(endorsement("typo", "02-01", changes)) fails :unrated(:limit(_))
}

test "a premium that only becomes too large beneath a later endorsement changes nothing" {
  var book = Ledger.new(tables_with_cargo_rate(4_000_000_000), issued())
  _ = book.endorse(limit_raised())
  before = copy book
  expect book.endorse(bus_bought()) fails :unrated(:too_large)
  expect book == before
}

test "a premium that is too large until a sale is reported is accepted when it's sent again" {
  huge = tables_with_cargo_rate(6_000_000_000)
  purchase = endorsement("bus", "05-01", [add_vehicle("bus", "cargo", "ann")])
  var late = Ledger.new(huge, issued()), on_time = Ledger.new(huge, issued())
  expect late.endorse(purchase) fails :unrated(:too_large)
  for next in [van_sold(), purchase] { expect late.endorse(next) == on_time.endorse(next) }
  expect late == on_time
}

test "a refused withdrawal changes nothing" {
  var book = ledger_after([limit_raised(), van_sold()])
  _ = book.withdraw("S1", "sale", "wrong van")
  before = copy book
  expect book.withdraw(each("limit", "sale"), "limit", "note") fails :duplicate_id
  expect book.withdraw("S1", "limit", "note") fails :id_of_decision
  expect book.withdraw("S2", "limit", "") fails :no_note
  expect book.withdraw("S2", each("E9", "S1", "S2"), "note") fails :unknown_endorsement(_)
  expect book.withdraw("S2", "sale", "note") fails :already_withdrawn("sale")
  expect book.endorse(endorsement("sale", "02-01", [])) fails :duplicate_id
  expect book.endorse(endorsement("S1", "02-01", [])) fails :id_of_decision
  expect book == before
}

// The van is sold and a bus bought. The two together would be over the rate cap.
fn near_the_cap() -> Ledger {
  var book = Ledger.new(tables_with_cargo_rate(6_000_000_000), issued())
  _ = book.endorse(van_sold())
  _ = book.endorse(endorsement("bus", "05-01", [add_vehicle("bus", "cargo", "ann")]))
  book
}

test "a withdrawal that would break the rate cap changes nothing" {
  var book = near_the_cap()
  expect book.withdraw("S1", "sale", "wrong van") fails :unrated(:too_large)
  expect book == near_the_cap()
}

test "the rate cap holds between two endorsements of one date" {
  var book = near_the_cap()
  _ = book.endorse(endorsement("loan", "05-01", [:remove_vehicle("bus")]))
  before = copy book
  expect book.withdraw("S1", "sale", "wrong van") fails :unrated(:too_large)
  expect book.endorse(endorsement("back", "04-01", buy_van())) fails :unrated(:too_large)
  expect book == before
  expect book.withdraw("S1", "loan", "kept") succeeds
}

test "a refused replacement withdraws nothing" {
  var book = ledger_after([van_sold()])
  expect book.replace("sale", van_sold(), "note") fails :duplicate_id
  expect book.replace("sale", limit_raised(), "") fails :no_note
  expect book.replace("limit", limit_raised(), "note") fails :unknown_endorsement("limit")
  expect book.replace(
    "sale",
    Endorsement { ..limit_raised(), effective: year().end },
    "note",
  ) fails :outside_term(_)
  expect book.replace("sale", endorsement("typo", "02-01", liability("1")), "note") fails :unrated(
    :limit(_)
  )
  expect book == ledger_after([van_sold()])
}

test "a replacement is judged whole against the rate cap" {
  var book = near_the_cap()
  (date, is_allowed) = each(("05-01", false), ("05-02", false), ("04-30", true))
  moved = endorsement("moved", date, sell_van())
  if is_allowed {
    expect book.replace("sale", moved, "wrong date") succeeds
  } else {
    expect book.replace("sale", moved, "wrong date") fails :unrated(:too_large)
    expect book == near_the_cap()
  }
}

test "a repeat isn't judged against the rate cap" {
  var book = near_the_cap()
  expect book.endorse(book.entries[1].endorsement).amount == 0
  expect book == near_the_cap()
}
