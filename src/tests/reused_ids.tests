// An endorsement is flagged if it refers to a vehicle or driver that a backdated one removed,
// though that id has been added again.
import json
import server/scenarios
import ../backdate/main { with_example }
import ../ledger { Endorsement }
import ../policy { Change }
import ./example { filing, printed_conflicts, printed_report, reused, write_history }
import ./samples {
  add_coverage, add_driver, add_vehicle, assign_driver, buy_van, conflicts_after, endorsement,
  give_bob_the_van, hire_cy, ledger_after, reclassify_driver, reclassify_vehicle, sell_van,
  swap_van,
}

// Each flagged endorsement, with what it refers to and the endorsement that removed that.
fn reused_after(received: [Endorsement]) -> List<Text> {
  ledger_after(received).conflicts().filter_map(conflict => {
    :reused_id(reused) = conflict.reason else return none
    "{conflict.endorsement}: {reused.item}, {reused.backdated}"
  })
}

test "a swap that was known doesn't hide an earlier one that wasn't" {
  sale = endorsement("sale", "05-01", sell_van())
  expect reused_after([
    endorsement("april", "04-01", swap_van()),
    sale,
    endorsement("march", "03-01", swap_van()),
  ]) == ["april: vehicle van, march", "sale: vehicle van, march"]
}

test "a swap with the same date isn't backdated" {
  class = endorsement("class", "05-01", [reclassify_vehicle("van", "sedan")])
  expect conflicts_after([class, endorsement("swap", "05-01", swap_van())]).is_empty()
  expect conflicts_after([endorsement("swap", "05-01", swap_van()), class]).is_empty()
}

test "a replacement is backdated against the later endorsements of its date" {
  class = endorsement("class", "05-01", [reclassify_vehicle("van", "cargo")])
  var book = ledger_after([endorsement("swap", "05-01", swap_van()), class])
  _ = book.replace("swap", endorsement("again", "05-01", swap_van()), "note")
  [conflict] = book.conflicts() else panic("there should be just one")
  expect conflict.endorsement == "class"
  expect conflict.reason is :reused_id(reused) and reused.backdated == "again"
}

test "a backdated endorsement removes an id even if it added that id itself" {
  expect reused_after([
    endorsement("sale", "03-01", sell_van()),
    endorsement("back", "05-01", buy_van()),
    endorsement("class", "06-01", [reclassify_vehicle("van", "sedan")]),
    endorsement("loan", "04-01", [add_vehicle("van", "cargo", "ann"), :remove_vehicle("van")]),
  ]) == ["class: vehicle van, loan"]
}

test "a reused id names the last endorsement in force to add it before the flagged one" {
  van = add_vehicle("van", "cargo", "ann")
  book = ledger_after([
    endorsement("known", "04-01", swap_van()),
    endorsement("twice", "04-15", [van]),
    endorsement("may", "05-01", swap_van()),
    endorsement("june", "06-01", swap_van()),
    endorsement("march", "03-01", swap_van()),
  ])

  adders = book.conflicts().filter_map(conflict => {
    :reused_id(reused) = conflict.reason else return none
    "{conflict.endorsement}: {reused.added_by}"
  })

  expect adders == ["known: march", "may: known", "june: may"]
}

test "a driver isn't taken for a vehicle with the same id" {
  expect reused_after([
    endorsement("hire", "04-01", [add_driver("van", "young"), assign_driver("van", "van")]),
    endorsement("class", "05-01", [reclassify_driver("van", "standard")]),
    endorsement("march", "03-01", swap_van()),
  ]) == ["hire: vehicle van, march"]
}

// The rest run the command, with the tables and the policy in example/.

test "a sale that now removes the van's replacement is flagged" with scenarios {
  with_example(() => {
    write_history([filing("E1", "05-10", sell_van()), filing("E2", "03-15", swap_van())])
    printed = printed_report(exit_code: 1)
    expect printed.adjustments.map(adjustment => adjustment.amount) == [-465.53, 0]
    expect printed.price == 734.47
    expect json.encode(printed.conflicts)
      == `[{"endorsement":"E1","effective":"2026-05-10","reason":`
        + `{"reused_id":{"item":{"vehicle":"van"},"backdated":"E2","added_by":"E2"}},"left_off":[]}]`
    expect printed_conflicts() == [
      "E1, effective 2026-05-10: applied, but it refers to vehicle van, "
        + "which backdated E2 removed and E2 then added again",
    ]
  })
}

test "a sale that was written knowing of the swap is no conflict" with scenarios {
  with_example(() => {
    write_history([filing("E1", "03-15", swap_van()), filing("E2", "05-10", sell_van())])
    printed = printed_report(exit_code: 0)
    expect printed.price == 734.47 and printed.conflicts.is_empty()
  })
}

test "an endorsement that is restored by putting the van back is flagged" with scenarios {
  with_example(() => {
    write_history([
      filing("E1", "05-10", give_bob_the_van()),
      filing("E2", "03-15", sell_van()),
      filing("E3", "03-15", buy_van()),
    ])

    printed = printed_report(exit_code: 1)
    expect printed.adjustments.map(adjustment => adjustment.amount) == [279.32, -855.32, 855.32]
    expect printed.adjustments[1].set_aside == ["E1"] and printed.adjustments[2].restored == ["E1"]
    expect printed.price == 1479.32
    expect printed_conflicts() == [
      "E1, effective 2026-05-10: " + reused("vehicle van", "E2", "E3"),
      "E1, effective 2026-05-10: applied, but it sets the driver of vehicle van to bob "
        + "where backdated E3 set it to ann",
    ]
  })
}

test "an assignment's vehicle is flagged, then its driver, then its overwrite" with scenarios {
  with_example(() => {
    swap_bob: List<Change> = [:remove_driver("bob"), add_driver("bob", "standard")]
    write_history([
      filing("E1", "05-10", give_bob_the_van()),
      filing("E2", "03-15", swap_bob + swap_van()),
    ])

    printed = printed_report(exit_code: 1)
    expect printed.price == 1200
    expect printed_conflicts() == [
      "E1, effective 2026-05-10: " + reused("vehicle van", "E2", "E2"),
      "E1, effective 2026-05-10: " + reused("driver bob", "E2", "E2"),
      "E1, effective 2026-05-10: applied, but it sets the driver of vehicle van to bob "
        + "where backdated E2 set it to ann",
    ]

    expect json.encode(printed.conflicts[1].reason)
      == `{"reused_id":{"item":{"driver":"bob"},"backdated":"E2","added_by":"E2"}}`
  })
}

test "a reused id is listed once, with the backdated removal that applies last" with scenarios {
  with_example(() => {
    write_history([
      filing("E1", "05-10", give_bob_the_van() + sell_van()),
      filing("E2", "04-01", swap_van()),
      filing("E3", "03-15", swap_van()),
    ])

    expect printed_report(exit_code: 1).price == 734.47
    expect printed_conflicts() == [
      "E2, effective 2026-04-01: " + reused("vehicle van", "E3", "E3"),
      "E1, effective 2026-05-10: " + reused("vehicle van", "E2", "E2"),
    ]
  })
}

test "a swap that is set aside removes nothing" with scenarios {
  with_example(() => {
    write_history([
      filing("E1", "05-10", sell_van()),
      filing("E2", "03-15", swap_van() + [:remove_vehicle("bus")]),
    ])

    expect printed_report(exit_code: 1).price == 734.47
    expect printed_conflicts() == [
      "E2, effective 2026-03-15: set aside, because vehicle bus is not on the policy; "
        + "this leaves off vehicle van",
    ]
  })
}

test "an endorsement isn't flagged for a van that it added itself" with scenarios {
  with_example(() => {
    write_history([
      filing("E1", "05-10", buy_van() + give_bob_the_van()),
      filing("E2", "03-15", sell_van()),
    ])

    printed = printed_report(exit_code: 0)
    expect printed.adjustments.map(adjustment => adjustment.amount) == [0, 168.85]
    expect printed.adjustments[0].set_aside == ["E1"] and printed.adjustments[1].restored == ["E1"]
    expect printed.price == 1368.85 and printed.conflicts.is_empty()
  })
}

test "a coverage that is removed and added again is the same coverage" with scenarios {
  with_example(() => {
    drop = Change.remove_coverage("liability")
    write_history([
      filing("E1", "05-10", [drop]),
      filing("E2", "03-15", [drop, add_coverage("liability", "100/300")]),
    ])

    printed = printed_report(exit_code: 0)
    expect printed.price == 424.11 and printed.conflicts.is_empty()
  })
}

// This is the limit on shared ids that README.md tells of.
test "a swap that is restored beneath a sale isn't backdated against it" with scenarios {
  with_example(() => {
    write_history([
      filing("E1", "03-15", sell_van() + [add_vehicle("van", "sedan", "cy")]),
      filing("E2", "09-01", sell_van()),
      filing("E3", "02-01", hire_cy("standard")),
    ])

    printed = printed_report(exit_code: 0)
    expect printed.adjustments.map(adjustment => adjustment.amount) == [0, -240.66, -111.78]
    expect printed.adjustments[2].restored == ["E1"]
    expect printed.price == 847.56 and printed.conflicts.is_empty()
  })
}
