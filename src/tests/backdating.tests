// Endorsements apply in date order however late they come, and those of one date as received.
import ./samples {
  bob_takes_van, clashes, endorsement, ledger_after, limit_raised, prices, reclassify_vehicle,
  sell_van, van_sold,
}

test "a van that was sold in March is reported after two later changes" {
  var book = ledger_after([limit_raised(), bob_takes_van()])
  expect book.adjustments.map(adjustment => adjustment.amount) == [825, 490]

  adjustment = book.endorse(van_sold())
  expect adjustment.repricings.map(repricing => repricing.amount) == [-62, -120, -1470]
  expect adjustment.amount == -1652
  expect adjustment.set_aside == ["bob"]
  expect prices(book) == ["2026-01-01 177.00", "2026-03-01 31.00", "2026-04-01 550.00"]
  expect clashes(book) == ["bob: vehicle van is not on the policy"]
  expect book.timeline.price() == 1095 + 825 + 490 - 1652

  // Adding Bob made sense by itself, but an endorsement applies whole or not at all.
  expect not book.timeline.latest().has(:driver("bob"))
}

test "endorsements with the same date apply as they were received" {
  reclassified = endorsement("class", "03-01", [reclassify_vehicle("van", "sedan")])
  expect clashes(ledger_after([reclassified, van_sold()])).is_empty()
  expect clashes(ledger_after([van_sold(), reclassified]))
    == ["class: vehicle van is not on the policy"]
}

test "an endorsement can take effect on the first day or the last" {
  first = ledger_after([endorsement("sale", "01-01", sell_van())])
  expect prices(first) == ["2026-01-01 365.00"] and first.original_premium == 1095
  expect prices(ledger_after([endorsement("sale", "12-31", sell_van())]))
    == ["2026-01-01 1092.00", "2026-12-31 1.00"]
}
