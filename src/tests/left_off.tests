// The conflict of an endorsement that is set aside says what that leaves off the policy.
import json
import server/scenarios
import ../backdate/history { WrittenRequest }
import ../backdate/main { with_example }
import ../policy { Change }
import ./example { filing, printed_conflicts, printed_report, replacing, write_history }
import ./samples {
  add_coverage, add_driver, add_vehicle, buy_truck, endorsement, ledger_after, sell_van,
}

test "what is left off is listed once, in the order first added, unless the policy has it" {
  book = ledger_after([
    endorsement("E1", "05-01", [
      add_vehicle("truck", "cargo", "ann"),
      add_vehicle("van", "cargo", "ann"),
      add_coverage("collision", "20k"),
      :remove_vehicle("truck"),
      add_driver("truck", "young"),
      add_vehicle("truck", "sedan", "ann"),
    ]),
  ])

  expect book.conflicts()[0].left_off
    == [:vehicle("truck"), :coverage("collision"), :driver("truck")]
}

test "what is swapped is left off in the order first added, but not what is only removed later" {
  book = ledger_after([
    endorsement("E1", "05-01", [
      add_vehicle("van", "cargo", "ann"),
      add_vehicle("car", "cargo", "ann"),
      :remove_vehicle("car"),
      :remove_driver("ann"),
      add_driver("ann", "young"),
      :remove_vehicle("van"),
      add_vehicle("van", "sedan", "ann"),
    ]),
  ])

  expect book.conflicts()[0].left_off == [:vehicle("van"), :driver("ann")]
}

test "what is left off is judged on the endorsement's own date" {
  truck = add_vehicle("truck", "cargo", "ann")
  (bought, is_left_off) = each(("04-30", false), ("05-01", false), ("05-02", true))
  book = ledger_after([
    endorsement("swap", "05-01", [:remove_vehicle("bus"), truck]),
    endorsement("purchase", bought, [truck]),
  ])

  expect book.conflicts()[0].left_off.has(:vehicle("truck")) == is_left_off
}

// The rest run the command, with the tables and the policy in example/.

test "a truck that a swap leaves off is shown, and is added by a replacement" with scenarios {
  with_example(() => {
    var requests: List<WrittenRequest> = [
      filing("E1", "05-10", sell_van() + buy_truck()),
      filing("E2", "03-15", sell_van()),
    ]
    write_history(requests)
    before = printed_report(exit_code: 1)
    expect before.price == 624
    expect json.encode(before.conflicts[0].left_off) == `[{"vehicle":"truck"}]`
    expect printed_conflicts() == [
      "E1, effective 2026-05-10: set aside, because vehicle van is not on the policy; "
        + "this leaves off vehicle truck",
    ]

    requests.push(replacing("E1", filing("E3", "05-10", buy_truck())))
    write_history(requests)
    after = printed_report(exit_code: 0)
    expect after.adjustments[2].amount == 465.53 and after.price == 1089.53
    expect after.decisions[0].conflicts == before.conflicts
  })
}

test "a swap that is set aside leaves off its new van, though it has the old id" with scenarios {
  with_example(() => {
    write_history([filing("E1", "03-15", sell_van() + [add_vehicle("van", "sedan", "cy")])])
    expect printed_conflicts() == [
      "E1, effective 2026-03-15: set aside, because driver cy is not on the policy; "
        + "this leaves off vehicle van",
    ]
  })
}

test "a loan that is added and then removed is left off" with scenarios {
  with_example(() => {
    loan = [add_vehicle("loan", "cargo", "ann"), Change.remove_vehicle("loan")]
    write_history([filing("E1", "06-01", loan + [:remove_vehicle("bus")])])
    printed = printed_report(exit_code: 1)
    expect printed.price == 1200
    expect printed_conflicts() == [
      "E1, effective 2026-06-01: set aside, because vehicle bus is not on the policy; "
        + "this leaves off vehicle loan",
    ]
  })
}

test "a coverage that is removed and added again isn't left off" with scenarios {
  with_example(() => {
    changes: List<Change> = [
      :remove_coverage("liability"),
      add_coverage("liability", "250/500"),
      :remove_vehicle("bus"),
    ]

    write_history([filing("E1", "03-15", changes)])
    printed = printed_report(exit_code: 1)
    expect printed.conflicts[0].left_off.is_empty()
  })
}
