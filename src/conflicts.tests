import ./tests/samples {
  add_coverage, add_driver, add_vehicle, conflicts_after, day, endorsement, ledger_after, liability,
  reclassify_vehicle, sell_van,
}

test "an endorsement to a vehicle that has since been removed is a conflict" {
  book = ledger_after([
    endorsement("class", "05-01", [reclassify_vehicle("van", "sedan")]),
    endorsement("sale", "03-01", sell_van()),
  ])

  reason = Reason.set_aside(:missing(:vehicle("van")))
  expect book.conflicts()
    == [Conflict { endorsement: "class", effective: day("05-01"), reason, left_off: [] }]
}

test "a limit on a coverage that has since been removed doesn't bring it back" {
  dropped = endorsement("drop", "03-01", [:remove_coverage("liability")])
  expect conflicts_after([endorsement("may", "05-01", liability("300k")), dropped])
    == ["may: set aside, because coverage liability is not on the policy"]
}

test "what is left off is listed once, in the order first added, unless the policy has it" {
  book = ledger_after([
    endorsement("E1", "05-01", [
      add_vehicle("truck", "cargo", "ann"),
      add_vehicle("van", "cargo", "ann"),
      add_coverage("collision", "20k"),
      :remove_vehicle("truck"),
      add_driver("truck", "young"),
      add_vehicle("truck", "sedan", "ann"),
    ]),
  ])

  expect book.conflicts()[0].left_off
    == [:vehicle("truck"), :coverage("collision"), :driver("truck")]
}

test "what is swapped is left off in the order first added, but not what is only removed later" {
  book = ledger_after([
    endorsement("E1", "05-01", [
      add_vehicle("van", "cargo", "ann"),
      add_vehicle("car", "cargo", "ann"),
      :remove_vehicle("car"),
      :remove_driver("ann"),
      add_driver("ann", "young"),
      :remove_vehicle("van"),
      add_vehicle("van", "sedan", "ann"),
    ]),
  ])

  expect book.conflicts()[0].left_off == [:vehicle("van"), :driver("ann")]
}

test "what is left off is judged on the endorsement's own date" {
  truck = add_vehicle("truck", "cargo", "ann")
  (bought, is_left_off) = each(("04-30", false), ("05-01", false), ("05-02", true))
  book = ledger_after([
    endorsement("swap", "05-01", [:remove_vehicle("bus"), truck]),
    endorsement("purchase", bought, [truck]),
  ])

  expect book.conflicts()[0].left_off.has(:vehicle("truck")) == is_left_off
}
