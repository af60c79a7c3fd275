import ./tests/samples {
  add_vehicle, assign_driver, bob_takes_van, bus_bought, buy_van, clashes, day, endorsement, issued,
  ledger_after, liability, limit_raised, reclassify_vehicle, sell_van, set_limit,
  tables_with_cargo_rate, van_sold, year, zero_adjustment,
}

test "a refused endorsement changes nothing" {
  var book = ledger_after([limit_raised()])
  expect book.endorse(endorsement("limit", "02-01", [])) fails :duplicate_id
  expect book.endorse(Endorsement { ..van_sold(), effective: year().end }) fails :outside_term(_)
  expect book.endorse(Endorsement {
    ..van_sold(),
    effective: Date { year: 2025, month: 12, day: 31 },
  }) fails :outside_term(_)

  expect book.endorse(endorsement("typo", "02-01", [
    reclassify_vehicle("bus", "crago"),
  ])) fails :unrated(:vehicle_class("crago", _))
  expect book == ledger_after([limit_raised()])
}

test "an id is used up even if it was set aside, and is compared exactly" {
  var book = ledger_after([van_sold(), bob_takes_van()])
  expect book.endorse(endorsement("bob", "02-01", [])) fails :duplicate_id
  expect book.endorse(endorsement(each("Bob", "bob ", ""), "02-01", [])) succeeds
}

test "a name that the tables lack is refused however far into an endorsement it is" {
  var book = ledger_after([])
  changes = List.filled(300, assign_driver("bus", "ann")) + [set_limit("liability", "100K")]
  expect book.endorse(endorsement("typo", "02-01", changes)) fails :unrated(:limit(_))
}

test "a premium that only becomes too large beneath a later endorsement changes nothing" {
  var book = Ledger.new(tables_with_cargo_rate(4_000_000_000), issued())
  _ = book.endorse(limit_raised())
  before = copy book
  expect book.endorse(bus_bought()) fails :unrated(:too_large)
  expect book == before
}

test "a premium that is too large until a sale is reported is accepted when it's sent again" {
  huge = tables_with_cargo_rate(6_000_000_000)
  purchase = endorsement("bus", "05-01", [add_vehicle("bus", "cargo", "ann")])
  var late = Ledger.new(huge, issued()), on_time = Ledger.new(huge, issued())
  expect late.endorse(purchase) fails :unrated(:too_large)
  for next in [van_sold(), purchase] { expect late.endorse(next) == on_time.endorse(next) }
  expect late == on_time
}

test "a refused withdrawal changes nothing" {
  var book = ledger_after([limit_raised(), van_sold()])
  _ = book.withdraw("S1", "sale", "wrong van")
  before = copy book
  expect book.withdraw(each("limit", "sale"), "limit", "note") fails :duplicate_id
  expect book.withdraw("S1", "limit", "note") fails :id_of_decision
  expect book.withdraw("S2", "limit", "") fails :no_note
  expect book.withdraw("S2", each("E9", "S1", "S2"), "note") fails :unknown_endorsement(_)
  expect book.withdraw("S2", "sale", "note") fails :already_withdrawn("sale")
  expect book.endorse(endorsement("sale", "02-01", [])) fails :duplicate_id
  expect book.endorse(endorsement("S1", "02-01", [])) fails :id_of_decision
  expect book == before
}

// The van is sold and a bus bought. The two together would be over the rate cap.
fn near_the_cap() -> Ledger {
  var book = Ledger.new(tables_with_cargo_rate(6_000_000_000), issued())
  _ = book.endorse(van_sold())
  _ = book.endorse(endorsement("bus", "05-01", [add_vehicle("bus", "cargo", "ann")]))
  book
}

test "a withdrawal that would break the rate cap changes nothing" {
  var book = near_the_cap()
  expect book.withdraw("S1", "sale", "wrong van") fails :unrated(:too_large)
  expect book == near_the_cap()
}

test "the rate cap holds between two endorsements of one date" {
  var book = near_the_cap()
  _ = book.endorse(endorsement("loan", "05-01", [:remove_vehicle("bus")]))
  before = copy book
  expect book.withdraw("S1", "sale", "wrong van") fails :unrated(:too_large)
  expect book.endorse(endorsement("back", "04-01", buy_van())) fails :unrated(:too_large)
  expect book == before
  expect book.withdraw("S1", "loan", "kept") succeeds
}

test "a refused replacement withdraws nothing" {
  var book = ledger_after([van_sold()])
  expect book.replace("sale", van_sold(), "note") fails :duplicate_id
  expect book.replace("sale", limit_raised(), "") fails :no_note
  expect book.replace("limit", limit_raised(), "note") fails :unknown_endorsement("limit")
  expect book.replace(
    "sale",
    Endorsement { ..limit_raised(), effective: year().end },
    "note",
  ) fails :outside_term(_)
  expect book.replace("sale", endorsement("typo", "02-01", liability("1")), "note") fails :unrated(
    :limit(_)
  )
  expect book == ledger_after([van_sold()])
}

test "a replacement is judged whole against the rate cap" {
  var book = near_the_cap()
  (date, is_allowed) = each(("05-01", false), ("05-02", false), ("04-30", true))
  moved = endorsement("moved", date, sell_van())
  if is_allowed {
    expect book.replace("sale", moved, "wrong date") succeeds
  } else {
    expect book.replace("sale", moved, "wrong date") fails :unrated(:too_large)
    expect book == near_the_cap()
  }
}

// May's limit overwrites March's, and that has been accepted.
fn after_an_acceptance() -> Ledger {
  var book = ledger_after([
    endorsement("may", "05-01", liability("300k")),
    endorsement("march", "03-01", liability("500k")),
  ])
  (timeline, conflicts) = (copy book.timeline, book.conflicts())
  expect book.accept("S1", "may", "checked") == zero_adjustment("S1")
  expect conflicts.size == 1 and book.decisions[0].conflicts == conflicts
  expect book.conflicts().is_empty() and book.timeline == timeline
  book
}

test "an acceptance doesn't cover the same value from another backdated endorsement" {
  var book = after_an_acceptance()
  _ = book.replace("march", endorsement("april", "04-01", liability("500k")), "wrong date")
  expect book.conflicts().map(conflict => conflict.endorsement) == ["may"]
}

test "an accepted endorsement that is set aside is open until it's restored" {
  var book = after_an_acceptance()
  _ = book.endorse(endorsement("drop", "04-01", [:remove_coverage("liability")]))
  expect book.conflicts().map(conflict => conflict.reason)
    == [:set_aside(:missing(:coverage("liability")))]
  _ = book.withdraw("S2", "drop", "mistake")
  expect book.conflicts().is_empty()
}

test "a second acceptance records just what was open, and the first still holds" {
  var book = after_an_acceptance()
  _ = book.endorse(endorsement("april", "04-01", liability("100k")))
  conflicts = book.conflicts()
  _ = book.accept("S2", "may", "checked again")
  expect conflicts.size == 1 and book.decisions[1].conflicts == conflicts
  _ = book.withdraw("S3", "april", "mistake")
  expect book.conflicts().is_empty()
}

test "a refused acceptance changes nothing" {
  var book = after_an_acceptance()
  _ = book.endorse(endorsement("bus", "06-01", [:remove_vehicle("bus")]))
  before = copy book
  expect book.accept("S2", each("may", "march"), "note") fails :no_open_conflict(_)
  expect book.accept("S2", "bus", "note") fails :not_in_force("bus")
  expect book.accept("S2", "S1", "note") fails :unknown_endorsement("S1")
  expect book.accept("S1", "may", "note") fails :id_of_decision
  expect book.accept("S2", "may", "") fails :no_note
  expect book == before
}

// The limit is in force, Bob is set aside, the purchase is withdrawn, and May's sale is replaced by
// the one in March.
fn with_each_state() -> Ledger {
  var book = ledger_after([limit_raised(), bob_takes_van(), bus_bought(), sold_in_may()])
  _ = book.withdraw("S1", "bus", "not bought")
  _ = book.replace("may", van_sold(), "wrong date")
  expect clashes(book) == ["bob: vehicle van is not on the policy"]
  book
}

fn sold_in_may() -> Endorsement { endorsement("may", "05-20", sell_van()) }

test "a repeat costs nothing and changes nothing, whatever became of the first" {
  var book = with_each_state()
  again = each(limit_raised(), bob_takes_van(), bus_bought(), sold_in_may())
  expect book.endorse(again) == zero_adjustment(again.id)
  expect book == with_each_state()
}

test "a different endorsement under an id on file is refused, and not silently dropped" {
  var book = with_each_state()
  first = each(limit_raised(), bob_takes_van(), bus_bought(), sold_in_may())
  different = each(
    Endorsement { ..first, effective: day("06-01") },
    Endorsement { ..first, effective: year().end },
    Endorsement { ..first, changes: [] },
    Endorsement { ..first, changes: first.changes + [:remove_vehicle("car")] },
    Endorsement { ..bob_takes_van(), changes: bob_takes_van().changes.reversed() },
  )

  expect book.endorse(different) fails :duplicate_id
  expect book == with_each_state()
}

test "a replacement is never a repeat, even once it's withdrawn" {
  var book = with_each_state()
  if each(false, true) { _ = book.withdraw("S2", "sale", "not sold") }
  before = copy book
  expect book.endorse(van_sold()) fails :duplicate_id
  expect book.replace(each("may", "limit"), van_sold(), "wrong date") fails :duplicate_id
  expect book == before
}

test "a repeat isn't judged against the rate cap" {
  var book = near_the_cap()
  expect book.endorse(book.entries[1].endorsement).amount == 0
  expect book == near_the_cap()
}
