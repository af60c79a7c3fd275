// An endorsement that makes no sense on its date is set aside whole, until another restores it.
import ../conflicts { Conflict, Reason }
import ../policy { Change }
import ./samples {
  add_driver, assign_driver, bob_takes_van, buy_van, clashes, conflicts_after, day, endorsement,
  ledger_after, liability, prices, reclassify_vehicle, sell_van, van_sold,
}

test "an endorsement to a vehicle that has since been removed is a conflict" {
  book = ledger_after([
    endorsement("class", "05-01", [reclassify_vehicle("van", "sedan")]),
    endorsement("sale", "03-01", sell_van()),
  ])

  reason = Reason.set_aside(:missing(:vehicle("van")))
  expect book.conflicts()
    == [Conflict { endorsement: "class", effective: day("05-01"), reason, left_off: [] }]
}

test "a limit on a coverage that has since been removed doesn't bring it back" {
  dropped = endorsement("drop", "03-01", [:remove_coverage("liability")])
  expect conflicts_after([endorsement("may", "05-01", liability("300k")), dropped])
    == ["may: set aside, because coverage liability is not on the policy"]
}

test "an endorsement that depends on one that was set aside is set aside too" {
  var book =
    ledger_after([bob_takes_van(), endorsement("car", "06-01", [assign_driver("car", "bob")])])
  expect book.endorse(van_sold()).set_aside == ["bob", "car"]
  expect clashes(book)[1] == "car: driver bob is not on the policy"
}

test "an endorsement is restored when a further backdated one makes sense of it" {
  var book = ledger_after([bob_takes_van(), van_sold()])
  adjustment = book.endorse(endorsement("back", "04-01", buy_van()))
  expect adjustment.restored == ["bob"] and adjustment.set_aside.is_empty()
  expect clashes(book).is_empty()
}

test "an endorsement that makes no sense as it arrives is kept, and costs nothing" {
  var book = ledger_after([van_sold()])
  adjustment = book.endorse(bob_takes_van())
  expect adjustment.set_aside == ["bob"] and adjustment.amount == 0
  expect clashes(book) == ["bob: vehicle van is not on the policy"]
  expect prices(book) == ["2026-01-01 177.00", "2026-03-01 306.00"]
}

test "a driver's vehicles are kept track of while their date is reapplied" {
  handover = [assign_driver("car", "bob"), assign_driver("van", "bob"), Change.remove_driver("ann")]
  var book = ledger_after([
    endorsement("typo", "05-01", handover + [:remove_vehicle("bus")]),
    endorsement("early", "05-01", [:remove_driver("ann")]),
    endorsement("handover", "05-01", handover),
    endorsement("late", "05-01", [:remove_driver("bob")]),
  ])

  expect book.endorse(endorsement("hire", "04-01", [add_driver("bob", "young")])).restored
    == ["handover"]
  expect clashes(book) == [
    "typo: vehicle bus is not on the policy",
    "early: driver ann is still assigned to vehicle car",
    "late: driver bob is still assigned to vehicle car",
  ]
}
