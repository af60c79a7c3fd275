// A replacement withdraws one endorsement and files another, which keeps the old one's place if it
// keeps its date.
import server/scenarios
import ../backdate/history { WrittenRequest }
import ../backdate/main { with_example }
import ./example {
  accepting, example_requests, filing, overwritten_limit, printed_conflicts, printed_report,
  replacing, withdrawing, write_history,
}
import ./samples {
  add_driver, add_vehicle, bob_takes_van, buy_truck, endorsement, hire_cy, ledger_after, liability,
  reclassify_vehicle, sell_van, summaries, van_sold,
}

test "a replacement has one adjustment, and withdrawing it doesn't bring the old one back" {
  var book = ledger_after([bob_takes_van(), van_sold()])
  june = endorsement("june", "06-01", sell_van())
  adjustment = book.replace("sale", june, "wrong date")
  expect adjustment.endorsement == "june" and adjustment.restored == ["bob"]
  expect adjustment.amount == 61 * 2 + 31 * 3 and book.adjustments.size == 3
  expect book.timeline == ledger_after([bob_takes_van(), june]).timeline

  _ = book.withdraw("S1", "june", "not sold")
  expect book.timeline == ledger_after([bob_takes_van()]).timeline
  expect book.withdrawn == [van_sold(), june]
}

test "a replacement keeps its place if it keeps its date, and otherwise goes last" {
  (date, set_aside) = each(("03-01", false), ("02-01", true), ("04-01", true))
  changes = [reclassify_vehicle("van", "sedan")]
  var book = ledger_after([endorsement("class", date, changes), van_sold()])
  adjustment = book.replace("class", endorsement("again", "03-01", changes), "resent")
  expect adjustment.set_aside == if set_aside { ["again"] } else { [] }
}

test "a replacement keeps the place of an endorsement that was set aside" {
  var book = ledger_after([
    endorsement("hire", "06-01", [add_driver("cy", "young"), :remove_vehicle("bus")]),
    endorsement("truck", "06-01", [add_vehicle("truck", "cargo", "cy")]),
  ])

  hire = endorsement("again", "06-01", [add_driver("cy", "young")])
  expect book.replace("hire", hire, "no bus").restored == ["truck"]
  expect book.conflicts().is_empty()
}

// The rest run the command, with the tables and the policy in example/.

test "the sale is replaced by one in June, which is then withdrawn" with scenarios {
  with_example(() => {
    requests = example_requests() + [replacing("E3", filing("E4", "06-01", sell_van()))]
    write_history(requests)
    replaced = printed_report(exit_code: 0)
    expect replaced.adjustments.size == 4 and replaced.adjustments[3].amount == 216.49
    expect replaced.adjustments[3].restored == ["E2"] and replaced.price == 930.90

    write_history(requests + [withdrawing("S1", "E4")])
    withdrawn = printed_report(exit_code: 0)
    expect withdrawn.adjustments[4].amount == 844.28 and withdrawn.price == 1775.18
  })
}

test "correcting a new driver's class keeps the truck that was added that day" with scenarios {
  with_example(() => {
    var requests: List<WrittenRequest> = [
      filing("E1", "06-01", hire_cy("standard")),
      filing("E2", "06-01", [add_vehicle("truck", "cargo", "cy")]),
      replacing("E1", filing("E3", "06-01", hire_cy("young"))),
    ]

    write_history(requests)
    young = printed_report(exit_code: 0)
    expect young.adjustments[2].amount == 253.28 and young.adjustments[2].set_aside.is_empty()
    expect young.price == 1875.42

    requests.push(replacing("E3", filing("E4", "06-01", hire_cy("standard"))))
    write_history(requests)
    standard = printed_report(exit_code: 0)
    expect standard.adjustments[3].amount == -253.28
    expect standard.timeline[1].vehicles.map(vehicle => vehicle.id) == ["car", "truck", "van"]
  })
}

test "correcting a truck's class keeps that day's later limit, and flags it" with scenarios {
  with_example(() => {
    sedan = add_vehicle("truck", "sedan", "ann")
    requests: List<WrittenRequest> = [
      filing("E1", "03-15", liability("250/500") + buy_truck()),
      filing("E2", "03-15", liability("500/1000")),
      replacing("E1", filing("E3", "03-15", liability("250/500") + [sedan])),
    ]

    write_history(requests)
    printed = printed_report(exit_code: 1)
    expect printed.adjustments[2].amount == -278.40 and printed.price == 2188.80
    expect printed.timeline[1].coverages[0].limit == "500/1000"
    expect printed_conflicts() == [
      "E2, effective 2026-03-15: applied, but it sets the liability limit to 500/1000 "
        + "where backdated E3 set it to 250/500",
    ]

    write_history(requests + [accepting("S1", "E2")])
    expect printed_report(exit_code: 0).price == 2188.80
  })
}

test "a replacement with a new date goes last on that date" with scenarios {
  with_example(() => {
    write_history([
      filing("E1", "04-01", liability("250/500")),
      filing("E2", "03-15", liability("500/1000")),
      replacing("E1", filing("E3", "03-15", liability("250/500"))),
    ])

    expect printed_report(exit_code: 0).price == 1440
  })
}

test "a replacement that makes no sense is set aside, and the old one stays withdrawn"
    with scenarios {
  with_example(() => {
    write_history([
      filing("E1", "03-15", sell_van()),
      replacing("E1", filing("E2", "03-15", [:remove_vehicle("bus")])),
    ])

    printed = printed_report(exit_code: 1)
    expect printed.adjustments[1].amount == 576 and printed.price == 1200
    expect printed.adjustments[1].set_aside == ["E2"] and printed.adjustments[1].restored.is_empty()
    expect printed.timeline.all(stretch => stretch.vehicles.any(vehicle => vehicle.id == "van"))
    expect printed_conflicts()
      == ["E2, effective 2026-03-15: set aside, because vehicle bus is not on the policy"]
  })
}

test "a replacement doesn't inherit the old endorsement's overwrite" with scenarios {
  with_example(() => {
    same = replacing("E1", filing("E3", "05-10", liability("250/500")))
    write_history(overwritten_limit() + [same])
    printed = printed_report(exit_code: 0)
    expect printed.adjustments[2].amount == 0 and printed.price == 1476.82
    expect printed.conflicts.is_empty()
    expect summaries(printed.decisions[0].conflicts) == [
      "E1: applied, but it sets the liability limit to 250/500 "
        + "where backdated E2 set it to 500/1000",
    ]
  })
}
