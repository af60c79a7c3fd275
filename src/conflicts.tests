import ./ledger { Endorsement }
import ./tests/samples {
  add_coverage, add_driver, add_vehicle, assign_driver, buy_van, day, endorsement, ledger_after,
  liability, reclassify_driver, reclassify_vehicle, sell_van, set_limit, summaries, swap_van,
}

fn conflicts_after(received: [Endorsement]) -> List<Text> {
  summaries(ledger_after(received).conflicts())
}

test "an endorsement to a vehicle that has since been removed is a conflict" {
  book = ledger_after([
    endorsement("class", "05-01", [reclassify_vehicle("van", "sedan")]),
    endorsement("sale", "03-01", sell_van()),
  ])

  reason = Reason.set_aside(:missing(:vehicle("van")))
  expect book.conflicts()
    == [Conflict { endorsement: "class", effective: day("05-01"), reason, left_off: [] }]
}

test "a limit on a coverage that has since been removed doesn't bring it back" {
  dropped = endorsement("drop", "03-01", [:remove_coverage("liability")])
  expect conflicts_after([endorsement("may", "05-01", liability("300k")), dropped])
    == ["may: set aside, because coverage liability is not on the policy"]
}

test "an endorsement that overwrites a backdated one stays in force, and is flagged" {
  received = [
    endorsement("may", "05-01", liability("300k")),
    endorsement("march", "03-01", liability("500k")),
  ]
  expect conflicts_after(received) == [
    "may: applied, but it sets the liability limit to 300k where backdated march set it to 500k",
  ]
  expect ledger_after(received).timeline.latest().coverages["liability"].limit == "300k"
}

test "every field can be overwritten" {
  conflicts = ledger_after([
    endorsement("hire", "01-01", [add_driver("bob", "young")]),
    endorsement("may", "05-01", [
      :remove_vehicle("van"),
      add_vehicle("van", "cargo", "ann"),
      reclassify_driver("ann", "standard"),
    ]),
    endorsement("march", "03-01", [
      reclassify_vehicle("van", "sedan"),
      assign_driver("van", "bob"),
      reclassify_driver("ann", "young"),
    ]),
  ]).conflicts()

  fields = conflicts.filter_map(conflict => if conflict.reason is :overwrites(clash) {
    clash.field
  } else {
    none
  })

  expect fields == [:vehicle_class("van"), :vehicle_driver("van"), :driver_class("ann")]
}

test "changing a field in sequence, or to the same value, is no conflict" {
  (march, may) = (
    endorsement("march", "03-01", liability("500k")),
    endorsement("may", "05-01", liability("300k")),
  )
  expect conflicts_after([march, may]).is_empty()
  expect conflicts_after([may, endorsement("again", "05-01", liability("500k"))]).is_empty()
  expect conflicts_after([may, endorsement("march", "03-01", liability("300k"))]).is_empty()
}

test "a backdated change that was itself corrected no longer counts" {
  expect conflicts_after([
    endorsement("may", "05-01", liability("300k")),
    endorsement("march", "03-01", liability("500k")),
    endorsement("correction", "03-01", liability("300k")),
  ]).is_empty()
}

test "an overwrite stays listed when a still earlier change is reported" {
  february = each("300k", "100k")
  expect conflicts_after([
    endorsement("may", "05-01", liability("300k")),
    endorsement("march", "03-01", liability("500k")),
    endorsement("february", "02-01", liability(february)),
  ])
    == [
      "march: applied, but it sets the liability limit to 500k "
        + "where backdated february set it to {february}",
      "may: applied, but it sets the liability limit to 300k where backdated march set it to 500k",
    ]
}

test "each endorsement that was written without knowing of a backdated value is flagged" {
  expect conflicts_after([
    endorsement("april", "04-01", liability("300k")),
    endorsement("may", "05-01", liability("100k")),
    endorsement("march", "03-01", liability("500k")),
  ])
    == [
      "april: applied, but it sets the liability limit to 300k where backdated march set it to 500k",
      "may: applied, but it sets the liability limit to 100k where backdated march set it to 500k",
    ]
}

test "removing what a backdated endorsement changed is no conflict" {
  expect conflicts_after([
    endorsement("sale", "05-01", sell_van()),
    endorsement("class", "03-01", [reclassify_vehicle("van", "sedan")]),
  ]).is_empty()
}

test "a value that its own endorsement goes on to remove is no conflict" {
  hire = endorsement("hire", "01-01", [add_driver("bob", "young")])
  sale = [assign_driver("van", "ann"), Change.remove_driver("bob"), :remove_vehicle("van")]
  expect conflicts_after([
    hire,
    endorsement("sale", "05-01", sale),
    endorsement("march", "03-01", [assign_driver("van", "bob")]),
  ]).is_empty()

  expect conflicts_after([
    hire,
    endorsement("sale", "03-01", sell_van()),
    endorsement("back", "05-01", [add_vehicle("van", "cargo", "bob")]),
    endorsement("loan", "04-01", [add_vehicle("van", "cargo", "ann"), :remove_vehicle("van")]),
  ]).is_empty()
}

test "an overwrite is found however far into either endorsement it is" {
  hires = List.filled_by(300, n => add_driver("driver {n}", "young"))
  dismissals = List.filled_by(300, n => Change.remove_driver("driver {n}"))
  expect conflicts_after([
    endorsement("may", "05-01", dismissals + [set_limit("liability", "300k")]),
    endorsement("march", "03-01", hires + [set_limit("liability", "500k")]),
  ])
    == [
      "may: applied, but it sets the liability limit to 300k where backdated march set it to 500k",
    ]
}

// Each flagged endorsement, with what it refers to and the endorsement that removed that.
fn reused_after(received: [Endorsement]) -> List<Text> {
  ledger_after(received).conflicts().filter_map(conflict => {
    :reused_id(reused) = conflict.reason else return none
    "{conflict.endorsement}: {reused.item}, {reused.backdated}"
  })
}

test "a swap that was known doesn't hide an earlier one that wasn't" {
  sale = endorsement("sale", "05-01", sell_van())
  expect reused_after([
    endorsement("april", "04-01", swap_van()),
    sale,
    endorsement("march", "03-01", swap_van()),
  ]) == ["april: vehicle van, march", "sale: vehicle van, march"]
}

test "a swap with the same date isn't backdated" {
  class = endorsement("class", "05-01", [reclassify_vehicle("van", "sedan")])
  expect conflicts_after([class, endorsement("swap", "05-01", swap_van())]).is_empty()
  expect conflicts_after([endorsement("swap", "05-01", swap_van()), class]).is_empty()
}

test "a replacement is backdated against the later endorsements of its date" {
  class = endorsement("class", "05-01", [reclassify_vehicle("van", "cargo")])
  var book = ledger_after([endorsement("swap", "05-01", swap_van()), class])
  _ = book.replace("swap", endorsement("again", "05-01", swap_van()), "note")
  [conflict] = book.conflicts() else panic("there should be just one")
  expect conflict.endorsement == "class"
  expect conflict.reason is :reused_id(reused) and reused.backdated == "again"
}

test "a backdated endorsement removes an id even if it added that id itself" {
  expect reused_after([
    endorsement("sale", "03-01", sell_van()),
    endorsement("back", "05-01", buy_van()),
    endorsement("class", "06-01", [reclassify_vehicle("van", "sedan")]),
    endorsement("loan", "04-01", [add_vehicle("van", "cargo", "ann"), :remove_vehicle("van")]),
  ]) == ["class: vehicle van, loan"]
}

test "a reused id names the last endorsement in force to add it before the flagged one" {
  van = add_vehicle("van", "cargo", "ann")
  book = ledger_after([
    endorsement("known", "04-01", swap_van()),
    endorsement("twice", "04-15", [van]),
    endorsement("may", "05-01", swap_van()),
    endorsement("june", "06-01", swap_van()),
    endorsement("march", "03-01", swap_van()),
  ])

  adders = book.conflicts().filter_map(conflict => {
    :reused_id(reused) = conflict.reason else return none
    "{conflict.endorsement}: {reused.added_by}"
  })

  expect adders == ["known: march", "may: known", "june: may"]
}

test "a driver isn't taken for a vehicle with the same id" {
  expect reused_after([
    endorsement("hire", "04-01", [add_driver("van", "young"), assign_driver("van", "van")]),
    endorsement("class", "05-01", [reclassify_driver("van", "standard")]),
    endorsement("march", "03-01", swap_van()),
  ]) == ["hire: vehicle van, march"]
}

test "what is left off is listed once, in the order first added, unless the policy has it" {
  book = ledger_after([
    endorsement("E1", "05-01", [
      add_vehicle("truck", "cargo", "ann"),
      add_vehicle("van", "cargo", "ann"),
      add_coverage("collision", "20k"),
      :remove_vehicle("truck"),
      add_driver("truck", "young"),
      add_vehicle("truck", "sedan", "ann"),
    ]),
  ])

  expect book.conflicts()[0].left_off
    == [:vehicle("truck"), :coverage("collision"), :driver("truck")]
}

test "what is swapped is left off in the order first added, but not what is only removed later" {
  book = ledger_after([
    endorsement("E1", "05-01", [
      add_vehicle("van", "cargo", "ann"),
      add_vehicle("car", "cargo", "ann"),
      :remove_vehicle("car"),
      :remove_driver("ann"),
      add_driver("ann", "young"),
      :remove_vehicle("van"),
      add_vehicle("van", "sedan", "ann"),
    ]),
  ])

  expect book.conflicts()[0].left_off == [:vehicle("van"), :driver("ann")]
}

test "what is left off is judged on the endorsement's own date" {
  truck = add_vehicle("truck", "cargo", "ann")
  (bought, is_left_off) = each(("04-30", false), ("05-01", false), ("05-02", true))
  book = ledger_after([
    endorsement("swap", "05-01", [:remove_vehicle("bus"), truck]),
    endorsement("purchase", bought, [truck]),
  ])

  expect book.conflicts()[0].left_off.has(:vehicle("truck")) == is_left_off
}
