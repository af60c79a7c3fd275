// An acceptance settles exactly the conflicts that its endorsement has open.
import json
import server/scenarios
import ../backdate/history { WrittenRequest }
import ../backdate/main { with_example }
import ../policy { Change }
import ./example {
  accepting, filing, overwritten_limit, printed_conflicts, printed_report, replacing, reused,
  withdrawing, write_history,
}
import ./samples {
  add_driver, add_vehicle, after_an_acceptance, buy_van, endorsement, give_bob_the_van,
  ledger_after, liability, reclassify_driver, sell_van, summaries, swap_van,
}

// The model's events seldom put another vehicle or driver under a reused id that has been accepted.
// Each of these does, in one step or two.
type Swap { day: EarlyDay, is_replacement: Bool }
type EarlyDay = Int where 1 <= it <= 8

test "an acceptance doesn't cover the same value from another backdated endorsement" {
  var book = after_an_acceptance()
  _ = book.replace("march", endorsement("april", "04-01", liability("500k")), "wrong date")
  expect book.conflicts().map(conflict => conflict.endorsement) == ["may"]
}

test "an accepted endorsement that is set aside is open until it's restored" {
  var book = after_an_acceptance()
  _ = book.endorse(endorsement("drop", "04-01", [:remove_coverage("liability")]))
  expect book.conflicts().map(conflict => conflict.reason)
    == [:set_aside(:missing(:coverage("liability")))]
  _ = book.withdraw("S2", "drop", "mistake")
  expect book.conflicts().is_empty()
}

test "a second acceptance records just what was open, and the first still holds" {
  var book = after_an_acceptance()
  _ = book.endorse(endorsement("april", "04-01", liability("100k")))
  conflicts = book.conflicts()
  _ = book.accept("S2", "may", "checked again")
  expect conflicts.size == 1 and book.decisions[1].conflicts == conflicts
  _ = book.withdraw("S3", "april", "mistake")
  expect book.conflicts().is_empty()
}

test "an acceptance covers just the vehicle or driver that had the id when it was made" (
  is_driver: Bool,
  swaps: List<Swap>,
) {
  (removal, addition, change): (Change, Change, Change) = if is_driver {
    (:remove_driver("bob"), add_driver("bob", "young"), reclassify_driver("bob", "young"))
  } else {
    (:remove_vehicle("van"), add_vehicle("van", "sedan", "ann"), :remove_vehicle("van"))
  }

  var book = ledger_after([
    endorsement("hire", "01-01", [add_driver("bob", "young")]),
    endorsement("change", "02-01", [change]),
    endorsement("removal", "01-01", [removal]),
  ])

  var adder = ""
  for at, swap in swaps {
    next = endorsement("{at}", "01-0{swap.day}", [addition])
    if swap.is_replacement and at > 0 {
      _ = book.replace(adder, next, "note")
    } else {
      if at > 0 { _ = book.withdraw("withdrawal {at}", adder, "note") }
      _ = book.endorse(next)
    }

    adder = next.id
    expect book.conflicts().map(conflict => conflict.endorsement) == ["change"]
    _ = book.accept("acceptance {at}", "change", "note")
    expect book.conflicts().is_empty()
  }
}

// The rest run the command, with the tables and the policy in example/.

test "one acceptance settles a reused id and an overwrite" with scenarios {
  with_example(() => {
    write_history([
      filing("E1", "05-10", give_bob_the_van()),
      filing("E2", "03-15", swap_van()),
      accepting("S1", "E1"),
    ])

    printed = printed_report(exit_code: 0)
    expect printed.price == 1479.32
    expect printed.decisions[0].conflicts.map(conflict => "{conflict.reason}") == [
      reused("vehicle van", "E2", "E2"),
      "applied, but it sets the driver of vehicle van to bob where backdated E2 set it to ann",
    ]
  })
}

test "an accepted conflict that goes away is still accepted when it returns" with scenarios {
  with_example(() => {
    var requests = overwritten_limit() + [accepting("S1", "E1")]
    write_history(requests)
    expect printed_report(exit_code: 0).price == 1476.82

    requests.push(filing("E3", "04-01", liability("100/300")))
    write_history(requests)
    expect printed_report(exit_code: 1).price == 1419.12
    expect printed_conflicts() == [
      "E1, effective 2026-05-10: applied, but it sets the liability limit to 250/500 "
        + "where backdated E3 set it to 100/300",
    ]

    requests.push(withdrawing("S2", "E3"))
    write_history(requests)
    expect printed_report(exit_code: 0).adjustments[4].amount == 57.70
  })
}

test "an accepted overwrite is open again when the backdated endorsement is replaced by its like"
    with scenarios {
  with_example(() => {
    same = replacing("E2", filing("E3", "03-15", liability("500/1000")))
    write_history(overwritten_limit() + [accepting("S1", "E1"), same])
    printed = printed_report(exit_code: 1)
    expect printed.adjustments[3].amount == 0 and printed.price == 1476.82
    expect printed_conflicts() == [
      "E1, effective 2026-05-10: applied, but it sets the liability limit to 250/500 "
        + "where backdated E3 set it to 500/1000",
    ]
  })
}

test "an accepted reused id is open again when another vehicle takes that id" with scenarios {
  with_example(() => {
    var requests: List<WrittenRequest> = [
      filing("E1", "05-10", sell_van()),
      filing("E2", "03-15", sell_van()),
      filing("E3", "03-15", buy_van()),
      accepting("S1", "E1"),
    ]

    write_history(requests)
    accepted = printed_report(exit_code: 0).decisions[0].conflicts
    requests.push(replacing("E3", filing("E4", "04-01", [add_vehicle("van", "sedan", "ann")])))
    write_history(requests)
    printed = printed_report(exit_code: 1)
    expect printed.price == 675.29
    expect json.encode(accepted.map(conflict => conflict.reason))
      == `[{"reused_id":{"item":{"vehicle":"van"},"backdated":"E2","added_by":"E3"}}]`
    expect json.encode(printed.conflicts.map(conflict => conflict.reason))
      == `[{"reused_id":{"item":{"vehicle":"van"},"backdated":"E2","added_by":"E4"}}]`
    expect printed_conflicts() == [
      "E1, effective 2026-05-10: applied, but it refers to vehicle van, "
        + "which backdated E2 removed and E4 then added again",
    ]
  })
}

test "an accepted endorsement can be withdrawn, and the acceptance keeps its record"
    with scenarios {
  with_example(() => {
    requests = overwritten_limit() + [accepting("S1", "E1"), withdrawing("S2", "E1")]
    write_history(requests)
    printed = printed_report(exit_code: 0)
    expect printed.adjustments[3].amount == 155.18 and printed.price == 1632
    expect summaries(printed.decisions[0].conflicts) == [
      "E1: applied, but it sets the liability limit to 250/500 "
        + "where backdated E2 set it to 500/1000",
    ]

    expect printed.decisions[1].conflicts.is_empty()
  })
}
