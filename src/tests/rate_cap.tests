// Whatever would take a policy's rate above the cap is refused, and changes nothing.
import ../ledger { Ledger }
import ./samples {
  add_vehicle, bus_bought, buy_van, endorsement, issued, limit_raised, sell_van,
  tables_with_cargo_rate, van_sold,
}

// The van is sold and a bus bought. The two together would be over the rate cap.
fn near_the_cap() -> Ledger {
  var book = Ledger.new(tables_with_cargo_rate(6_000_000_000), issued())
  _ = book.endorse(van_sold())
  _ = book.endorse(endorsement("bus", "05-01", [add_vehicle("bus", "cargo", "ann")]))
  book
}

test "a premium that only becomes too large beneath a later endorsement changes nothing" {
  var book = Ledger.new(tables_with_cargo_rate(4_000_000_000), issued())
  _ = book.endorse(limit_raised())
  before = copy book
  expect book.endorse(bus_bought()) fails :unrated(:too_large)
  expect book == before
}

test "a premium that is too large until a sale is reported is accepted when it's sent again" {
  huge = tables_with_cargo_rate(6_000_000_000)
  purchase = endorsement("bus", "05-01", [add_vehicle("bus", "cargo", "ann")])
  var late = Ledger.new(huge, issued()), on_time = Ledger.new(huge, issued())
  expect late.endorse(purchase) fails :unrated(:too_large)
  for next in [van_sold(), purchase] { expect late.endorse(next) == on_time.endorse(next) }
  expect late == on_time
}

test "the rate cap holds between two endorsements of one date" {
  var book = near_the_cap()
  _ = book.endorse(endorsement("loan", "05-01", [:remove_vehicle("bus")]))
  before = copy book
  expect book.withdraw("S1", "sale", "wrong van") fails :unrated(:too_large)
  expect book.endorse(endorsement("back", "04-01", buy_van())) fails :unrated(:too_large)
  expect book == before
  expect book.withdraw("S1", "loan", "kept") succeeds
}

test "a withdrawal that would break the rate cap changes nothing" {
  var book = near_the_cap()
  expect book.withdraw("S1", "sale", "wrong van") fails :unrated(:too_large)
  expect book == near_the_cap()
}

test "a replacement is judged whole against the rate cap" {
  var book = near_the_cap()
  (date, is_allowed) = each(("05-01", false), ("05-02", false), ("04-30", true))
  moved = endorsement("moved", date, sell_van())
  if is_allowed {
    expect book.replace("sale", moved, "wrong date") succeeds
  } else {
    expect book.replace("sale", moved, "wrong date") fails :unrated(:too_large)
    expect book == near_the_cap()
  }
}

test "a repeat isn't judged against the rate cap" {
  var book = near_the_cap()
  expect book.endorse(book.entries[1].endorsement).amount == 0
  expect book == near_the_cap()
}
