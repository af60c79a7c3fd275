// A withdrawal leaves coverage and conflicts as if its endorsement had never been received.
import json
import server/scenarios { run_command }
import ../backdate/main { with_example }
import ../decision { Decision }
import ../ledger { Endorsement }
import ./example {
  example_requests, filing, printed_conflicts, printed_report, run_with_more, withdrawing,
  write_history,
}
import ./samples {
  assign_driver, bob_takes_van, buy_truck, endorsement, ledger_after, liability, limit_raised,
  prices, reclassify_vehicle, van_sold,
}

test "withdrawing a mistaken sale restores what it set aside, and charges the refund back" {
  var book = ledger_after([limit_raised(), bob_takes_van(), van_sold()])
  billed = copy book.adjustments
  adjustment = book.withdraw("S1", "sale", "wrong van")
  expect adjustment.endorsement == "S1" and adjustment.amount == 1652
  expect adjustment.restored == ["bob"] and adjustment.set_aside.is_empty()
  expect book.adjustments == billed + [adjustment]
  expect book.timeline == ledger_after([limit_raised(), bob_takes_van()]).timeline
  expect book.withdrawn == [van_sold()]
}

test "a withdrawn endorsement isn't restored by one that makes sense of it" {
  var book = ledger_after([bob_takes_van(), van_sold()])
  conflicts = book.conflicts()
  _ = book.withdraw("S1", "bob", "van was sold")
  expect book.decisions == [
    Decision { id: "S1", action: :withdraws, endorsement: "bob", note: "van was sold", conflicts },
  ]
  expect book.withdraw("S2", "sale", "wrong van").restored.is_empty()
  expect prices(book) == ["2026-01-01 1095.00"] and book.conflicts().is_empty()
}

test "an endorsement can be withdrawn from the first day, or from among others of its date" {
  date = each("01-01", "03-01")
  received: List<Endorsement> = [
    endorsement("0", date, [reclassify_vehicle("van", "sedan")]),
    endorsement("1", date, liability("500k")),
    endorsement("2", date, [:remove_vehicle("car")]),
  ]

  id = each("0", "1", "2")
  var book = ledger_after(received)
  _ = book.withdraw("S1", id, "mistake")
  expect book.timeline == ledger_after(received.filter(other => other.id != id)).timeline
}

// The rest run the command, with the tables and the policy in example/.

test "withdrawing the endorsement that is set aside settles the example" with scenarios {
  with_example(() => {
    run = run_with_more(`{"id": "S1", "withdraws": "E2", "note": "van was sold"}`)
    expect run.exit_code == 0 and run.stdout.ends_with("""
          E2 is set aside
        decision S1                                                          0.00
        corrected price                                                    714.41

      Decisions
        S1 withdraws E2: van was sold
          E2, effective 2026-05-10: set aside, because vehicle van is not on the policy

      Conflicts
        none

      """)

    run_as_json = run_command("--json tables edited")
    expect run_as_json.exit_code == 0
    expect json.parse(run_as_json.stdout).at("decisions").json()
      == `[{"id":"S1","action":"withdraws","endorsement":"E2","note":"van was sold","conflicts":`
        + `[{"endorsement":"E2","effective":"2026-05-10","reason":`
        + `{"set_aside":{"missing":{"vehicle":"van"}}},"left_off":[]}]}]`
  })
}

test "withdrawing the sale restores what it set aside" with scenarios {
  with_example(() => {
    write_history(example_requests() + [withdrawing("S1", "E3")])
    printed = printed_report(exit_code: 0)
    expect printed.adjustments.map(adjustment => adjustment.amount)
      == [226.03, 349.15, -1060.77, 1060.77]
    expect printed.adjustments[3].restored == ["E2"] and printed.price == 1775.18
    expect printed.timeline.map(stretch => "{stretch.period.start}")
      == ["2026-01-01", "2026-04-01", "2026-05-10"]
    expect printed.decisions[0].conflicts.is_empty()
  })
}

test "withdrawing a purchase sets aside what depends on it" with scenarios {
  with_example(() => {
    write_history([
      filing("E1", "04-01", buy_truck()),
      filing("E2", "05-10", [assign_driver("truck", "bob")]),
      withdrawing("S1", "E1"),
    ])

    printed = printed_report(exit_code: 1)
    expect printed.adjustments[2].amount == -821.79 and printed.adjustments[2].set_aside == ["E2"]
    expect printed.timeline.map(stretch => stretch.price) == [1200]
    expect printed_conflicts()
      == ["E2, effective 2026-05-10: set aside, because vehicle truck is not on the policy"]
  })
}
