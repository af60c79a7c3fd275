// These tests run the real main on a simulated machine.
import server/scenarios { CommandResult, run_command, start_command, write_file }
import ../tests/example {
  accepting, example_history, example_ledger, example_requests, example_tables, filing,
  overwritten_limit, printed_conflicts, printed_report, refused, replacing, reused, run_edited,
  run_with_more, withdrawing, write_history,
}
import ../tests/samples {
  add_driver, add_vehicle, assign_driver, buy_truck, buy_van, endorsement, give_bob_the_van,
  liability, reclassify_driver, reclassify_vehicle, sell_van, summaries, swap_van, zero_adjustment,
}
import ./history { WrittenRequest }

const example_statement: [u8] = embed "../../example/van.txt"

// Runs the scene on a simulated machine that has the command, and the example's files as "tables"
// and "history".
pub fn with_example(scene: fn()) {
  scenarios.run(main, autostart: false, () => {
    write_file("tables", example_tables)
    write_file("history", example_history)
    scene()
  })
}

test "the example's JSON report, with a conflict, exits with 1" with scenarios {
  with_example(() => {
    run = run_command("--json tables history")
    expect run.exit_code == 1 and run.stderr == ""
    printed = json.decode_strict<Report>(run.stdout)
    expect run.stdout.contains(`"decisions": []`)
    expect printed.timeline.map(stretch => stretch.price) == [240, 22.36, 452.05]
    expect printed.timeline[0].vehicles.map(vehicle => vehicle.id) == ["car", "van"]
    expect printed.original_premium == 1200 and printed.price == 714.41
    expect printed.adjustments.map(adjustment => adjustment.amount) == [226.03, 349.15, -1060.77]
    expect json.encode(printed.conflicts)
      == `[{"endorsement":"E2","effective":"2026-05-10","reason":`
        + `{"set_aside":{"missing":{"vehicle":"van"}}},"left_off":[]}]`
  })
}

test "the example's statement" with scenarios {
  with_example(() => {
    expect run_command("tables history")
      == CommandResult { exit_code: 1, stdout: example_statement.utf8_lossy() }
  })
}

test "every kind of conflict reaches the underwriter, in date order" with scenarios {
  with_example(() => {
    write_history([
      filing("E1", "08-01", [:remove_coverage("collision")]),
      filing("E2", "07-01", [:remove_driver("ann")]),
      filing("E3", "06-01", [
        reclassify_vehicle("van", "cargo"),
        assign_driver("van", "ann"),
        reclassify_driver("bob", "young"),
      ]),
      filing("E4", "05-01", [add_driver("bob", "young")]),
      filing("E5", "03-01", [
        reclassify_vehicle("van", "sedan"),
        assign_driver("van", "bob"),
        reclassify_driver("bob", "standard"),
      ]),
    ])

    overwrite = "E3, effective 2026-06-01: applied, but it sets the"
    expected: List<Text> = [
      "E4, effective 2026-05-01: set aside, because driver bob is already on the policy",
      "{overwrite} class of vehicle van to cargo where backdated E5 set it to sedan",
      "{overwrite} driver of vehicle van to ann where backdated E5 set it to bob",
      "{overwrite} class of driver bob to young where backdated E5 set it to standard",
      "E2, effective 2026-07-01: set aside, because driver ann is still assigned to vehicle car",
      "E1, effective 2026-08-01: set aside, because coverage collision is not on the policy",
    ]

    expect printed_conflicts() == expected
    printed = json.decode_strict<Report>(run_command("--json tables history").stdout)
    expect printed.conflicts.map(conflict => conflict.endorsement)
      == ["E4", "E3", "E3", "E3", "E2", "E1"]
  })
}

test "a history with no conflict exits with 0" with scenarios {
  with_example(() => { expect run_edited("2026-03-15", "2026-06-15").exit_code == 0 })
}

test "a report that nobody is reading exits with 3" with scenarios {
  with_example(() => {
    command = start_command(each("tables history", "--json tables history"), has_piped_output: true)
    command.close_output()
    expect command.wait_for_exit(1s) == 3
    expect command.stderr().starts_with("backdate: the output is incomplete")
  })
}

test "bad input prints no report, and says where the mistake is" with scenarios {
  with_example(() => {
    expect run_command("tables x") == refused(`"x": no such file or folder`)
    expect run_edited("2027-01-01", "2026-01-01")
      == refused(`edited: "policy.term": must end after it starts`)
    expect run_edited(`"driver": "ann"`, `"driver": "eve"`)
      == refused("the original policy: driver eve is not on the policy")
    expect run_edited("E2", "E1")
      == refused("endorsement E1: an earlier endorsement has the same id")
    expect run_edited("2026-03-15", "2025-03-15")
      == refused("endorsement E3: 2025-03-15 is outside the term")
    expect run_edited("250/500", "250")
      == refused("endorsement E1: the tables have no liability limit 250")
  })
}

test "a change is never skipped for being misspelled or doubled up" with scenarios {
  with_example(() => {
    run = run_edited(
      `"remove_vehicle": "van"`,
      each(`"remove_vehicel": "van"`, `"remove_vehicle": "van", "remove_driver": "bob"`),
    )

    expect run.exit_code == 2 and run.stdout == ""
    expect run.stderr.contains("endorsements[2].changes[0]")
  })
}

test "an unknown name is refused, and not ignored" with scenarios {
  with_example(() => {
    run = run_edited(`"id": "E3"`, `"id": "E3", "until": "2026-06-01"`)
    expect run.exit_code == 2 and run.stdout == ""
    expect run.stderr.contains("endorsements[2]")
  })
}

test "a rate or factor that is out of range or too fine is refused, and not rounded"
    with scenarios {
  with_example(() => {
    (from, to, reason) = each(
      ("480.00", "480.001", "must have at most 2 digits after the point"),
      ("480.00", "-0.01", "must be 0 to 10000000000"),
      ("480.00", "10000000000.01", "must be 0 to 10000000000"),
      ("1.6", "1.60001", "must have at most 4 digits after the point"),
      ("1.6", "-0.0001", "must be at least 0"),
      ("480.00", "10000000000", "the original policy: the premium is too large to work out"),
    )

    write_file("tables", example_tables.replace(from, to))
    run = run_command("tables history")
    expect run.exit_code == 2 and run.stdout == ""
    expect run.stderr.ends_with(": {reason}\n")
  })
}

test "a missing argument exits with 2" with scenarios {
  with_example(() => {
    expect run_command("tables")
      == refused("too few arguments for TABLES HISTORY: expected 2 (see --help)")
  })
}

test "damaged input is refused, or else balances" (position: u16, byte: u8) with scenarios {
  var both = concat([example_tables, example_history])
  both[Int(position) % both.size] = byte
  with_example(() => {
    write_file("tables", both[..example_tables.size])
    write_file("history", both[example_tables.size..])
    run = run_command("--json tables history")
    if run.stdout == "" {
      expect run.exit_code == 2
    } else {
      printed = json.decode_strict<Report>(run.stdout)
      expect printed.original_premium + printed.adjustments.sum(adjustment => adjustment.amount)
        == printed.timeline.sum(stretch => stretch.price)
    }
  })
}

test "a refused decision prints no report, and says which and why" with scenarios {
  with_example(() => {
    withdrawal = `{"id": "S1", "withdraws": "E2", "note": "sold"}, `
    cases: List<(Text, Text)> = [
      (
        `{"id": "S1", "accepts": "E2", "note": "n"}`,
        "decision S1: endorsement E2 is set aside, so it can't be accepted",
      ),
      (
        `{"id": "S1", "accepts": "E1", "note": "n"}`,
        "decision S1: endorsement E1 has no open conflict",
      ),
      (
        `{"id": "S1", "withdraws": "E9", "note": "n"}`,
        "decision S1: no endorsement E9 has been received",
      ),
      (
        `{"id": "E1", "withdraws": "E2", "note": "n"}`,
        "decision E1: an earlier endorsement has the same id",
      ),
      (`{"id": "S1", "withdraws": "E2", "note": ""}`, "decision S1: its note is missing or empty"),
      (`{"id": "S1", "withdraws": "E2"}`, "decision S1: its note is missing or empty"),
      (
        `{"id": "E4", "replaces": "E3", "note": "n", "effective": "2027-01-01", `
          + `"changes": [{"remove_vehicle": "van"}]}`,
        "decision E4: 2027-01-01 is outside the term",
      ),
      (
        withdrawal + `{"id": "S2", "withdraws": "E2", "note": "n"}`,
        "decision S2: endorsement E2 has already been withdrawn or replaced",
      ),
      (
        withdrawal + `{"id": "S2", "withdraws": "S1", "note": "n"}`,
        "decision S2: no endorsement S1 has been received",
      ),
      (
        withdrawal + `{"id": "S1", "effective": "2026-06-01", "changes": []}`,
        "endorsement S1: an earlier decision has the same id",
      ),
    ]

    for (more, message) in cases { expect run_with_more(more) == refused(message) }
  })
}

test "a request that mixes the forms is refused" with scenarios {
  with_example(() => {
    fields = each(
      `"withdraws": "E2", "accepts": "E2"`,
      `"withdraws": "E2", "effective": "2026-06-01"`,
      `"accepts": "E2", "changes": []`,
      `"withdraws": "E2", "replaces": "E3", "effective": "2026-06-01", "changes": []`,
      `"accepts": "E2", "replaces": "E3", "effective": "2026-06-01", "changes": []`,
      `"effective": "2026-06-01", "changes": []`,
    )

    expect run_with_more(`{"id": "S1", "note": "n", ` + fields + "}") == refused(
      "edited: S1 mixes the forms of an endorsement, a withdrawal, a replacement or an acceptance"
    )
  })
}

test "a field that is missing or null is refused" with scenarios {
  with_example(() => {
    expect run_with_more(`{"id": "E4", "changes": []}`)
      == refused(`edited: "endorsements[3].effective": is needed`)
    expect run_with_more(`{"id": "E4", "effective": "2026-06-01"}`)
      == refused(`edited: "endorsements[3].changes": is needed`)
    expect run_with_more(`{"id": "E4", "replaces": "E3", "note": "n", "changes": []}`)
      == refused("edited: decision E4: a replacement needs an effective date and changes")
    expect run_edited(`"id": "E3"`, `"id": "E3", "replaces": null`)
      == refused(`edited: "endorsements[2].replaces": is null`)
  })
}

test "an accepted conflict that goes away is still accepted when it returns" with scenarios {
  with_example(() => {
    var requests = overwritten_limit() + [accepting("S1", "E1")]
    write_history(requests)
    expect printed_report(exit_code: 0).price == 1476.82

    requests.push(filing("E3", "04-01", liability("100/300")))
    write_history(requests)
    expect printed_report(exit_code: 1).price == 1419.12
    expect printed_conflicts() == [
      "E1, effective 2026-05-10: applied, but it sets the liability limit to 250/500 "
        + "where backdated E3 set it to 100/300",
    ]

    requests.push(withdrawing("S2", "E3"))
    write_history(requests)
    expect printed_report(exit_code: 0).adjustments[4].amount == 57.70
  })
}

test "one acceptance settles a reused id and an overwrite" with scenarios {
  with_example(() => {
    write_history([
      filing("E1", "05-10", give_bob_the_van()),
      filing("E2", "03-15", swap_van()),
      accepting("S1", "E1"),
    ])

    printed = printed_report(exit_code: 0)
    expect printed.price == 1479.32
    expect printed.decisions[0].conflicts.map(conflict => "{conflict.reason}") == [
      reused("vehicle van", "E2", "E2"),
      "applied, but it sets the driver of vehicle van to bob where backdated E2 set it to ann",
    ]
  })
}

test "a decision that is refused after the example leaves its ledger as it was" {
  var book = example_ledger()
  next_year = Endorsement { id: "E4", effective: book.timeline.term.end, changes: sell_van() }
  expect book.accept("S1", "E2", "n") fails :not_in_force("E2")
  expect book.accept("S1", "E1", "n") fails :no_open_conflict("E1")
  expect book.withdraw("S1", "E9", "n") fails :unknown_endorsement("E9")
  expect book.withdraw("E1", "E2", "n") fails :duplicate_id
  expect book.withdraw("S1", "E2", "") fails :no_note
  expect book.replace("E3", next_year, "n") fails :outside_term(_)
  expect book == example_ledger()

  _ = book.withdraw("S1", "E2", "n")
  settled = copy book
  expect book.withdraw("S2", each("E2", "S1"), "n") fails
  expect book == settled
}

test "a repeat leaves the example's statement and JSON exactly as they were" with scenarios {
  with_example(() => {
    command = each("tables history", "--json tables history")
    without = run_command(command)
    again = example_requests()[each(0..3)]
    write_history(example_requests() + [again])
    expect printed_report(exit_code: 1).adjustments.size == 3
    expect run_command(command) == without
  })
}

test "a repeat after the example returns 0.00, and leaves its ledger as it was" {
  var book = example_ledger()
  for again in [
    endorsement("E1", "04-01", liability("250/500")),
    endorsement("E2", "05-10", give_bob_the_van()),
  ] {
    expect book.endorse(again) == zero_adjustment(again.id)

    expect book == example_ledger()
  }
}

test "a purchase sent three times is billed once, but another id is no repeat" with scenarios {
  with_example(() => {
    thrice = List.filled(3, filing("E1", "04-01", buy_truck()))
    write_history(thrice)
    printed = printed_report(exit_code: 0)
    expect printed.adjustments.map(adjustment => adjustment.amount) == [542.47]
    expect printed.price == 1742.47

    write_history(thrice + [filing("E2", "04-01", buy_truck())])
    expect printed_conflicts()
      == ["E2, effective 2026-04-01: set aside, because vehicle truck is already on the policy"]
  })
}

test "a repeat neither settles an overwrite nor reopens it" with scenarios {
  with_example(() => {
    may = overwritten_limit()[0]
    requests = overwritten_limit() + [may]
    write_history(requests)
    expect printed_report(exit_code: 1).price == 1476.82
    expect printed_conflicts() == [
      "E1, effective 2026-05-10: applied, but it sets the liability limit to 250/500 "
        + "where backdated E2 set it to 500/1000",
    ]

    write_history(requests + [accepting("S1", "E1"), may])
    expect printed_report(exit_code: 0).price == 1476.82
  })
}

test "a repeat doesn't undo a correction of the same date" with scenarios {
  with_example(() => {
    first = filing("E1", "05-10", liability("250/500"))
    correction = filing("E2", "05-10", liability("500/1000"))
    write_history([first, correction, first])
    printed = printed_report(exit_code: 0)
    expect printed.timeline.map(stretch => "{stretch.period.start} {stretch.coverages[0].limit}")
      == ["2026-01-01 100/300", "2026-05-10 500/1000"]
    expect printed.price == 1549.15
  })
}

test "a repeat doesn't bring back a sale that was withdrawn or replaced" with scenarios {
  with_example(() => {
    sale = filing("E3", "03-15", sell_van())
    write_history(example_requests() + [withdrawing("S1", "E3"), sale])
    withdrawn = printed_report(exit_code: 0)
    expect withdrawn.adjustments.size == 4 and withdrawn.price == 1775.18

    june = replacing("E3", filing("E4", "06-01", sell_van()))
    write_history(example_requests() + [june, sale])
    replaced = printed_report(exit_code: 0)
    expect replaced.adjustments.size == 4 and replaced.price == 930.90
  })
}

test "nothing with a decision's id is a repeat" with scenarios {
  with_example(() => {
    (withdrawal, june) = (withdrawing("S1", "E2"), filing("E4", "06-01", sell_van()))
    (decision, next, message) = each(
      (withdrawal, withdrawal, "decision S1: an earlier decision has the same id"),
      (
        withdrawal,
        filing("S1", "06-01", buy_truck()),
        "endorsement S1: an earlier decision has the same id",
      ),
      (
        replacing("E3", june),
        replacing("E3", june),
        "decision E4: an earlier endorsement has the same id",
      ),
      (replacing("E3", june), june, "endorsement E4: an earlier endorsement has the same id"),
    )

    write_history(example_requests() + [decision, next])
    expect run_command("tables history") == refused(message)
  })
}

test "a purchase under the sale's id stops the run, and isn't silently dropped" with scenarios {
  with_example(() => {
    write_history(example_requests() + [filing("E3", "06-01", buy_truck())])
    expect run_command("tables history")
      == refused("endorsement E3: an earlier endorsement has the same id")
  })
}

test "an endorsement that was refused is judged afresh when it's sent again" {
  var book = example_ledger()
  june = endorsement("E4", "06-01", buy_truck())
  next_year = Endorsement { ..june, effective: book.timeline.term.end }
  for _ in 0..2 { expect book.endorse(next_year) fails :outside_term(_) }
  expect book.endorse(june).amount == 527.67 and book.adjustments.size == 4
}

test "an accepted reused id is open again when another vehicle takes that id" with scenarios {
  with_example(() => {
    var requests: List<WrittenRequest> = [
      filing("E1", "05-10", sell_van()),
      filing("E2", "03-15", sell_van()),
      filing("E3", "03-15", buy_van()),
      accepting("S1", "E1"),
    ]

    write_history(requests)
    accepted = printed_report(exit_code: 0).decisions[0].conflicts
    requests.push(replacing("E3", filing("E4", "04-01", [add_vehicle("van", "sedan", "ann")])))
    write_history(requests)
    printed = printed_report(exit_code: 1)
    expect printed.price == 675.29
    expect json.encode(accepted.map(conflict => conflict.reason))
      == `[{"reused_id":{"item":{"vehicle":"van"},"backdated":"E2","added_by":"E3"}}]`
    expect json.encode(printed.conflicts.map(conflict => conflict.reason))
      == `[{"reused_id":{"item":{"vehicle":"van"},"backdated":"E2","added_by":"E4"}}]`
    expect printed_conflicts() == [
      "E1, effective 2026-05-10: applied, but it refers to vehicle van, "
        + "which backdated E2 removed and E4 then added again",
    ]
  })
}

test "a note of just one space isn't empty" with scenarios {
  with_example(() => {
    withdrawal = WrittenRequest { ..withdrawing("S1", "E1"), note: " " }
    write_history([filing("E1", "04-01", buy_truck()), withdrawal])
    printed = printed_report(exit_code: 0)
    expect printed.adjustments[1].amount == -542.47 and printed.price == 1200
  })
}

test "an accepted overwrite is open again when the backdated endorsement is replaced by its like"
    with scenarios {
  with_example(() => {
    same = replacing("E2", filing("E3", "03-15", liability("500/1000")))
    write_history(overwritten_limit() + [accepting("S1", "E1"), same])
    printed = printed_report(exit_code: 1)
    expect printed.adjustments[3].amount == 0 and printed.price == 1476.82
    expect printed_conflicts() == [
      "E1, effective 2026-05-10: applied, but it sets the liability limit to 250/500 "
        + "where backdated E3 set it to 500/1000",
    ]
  })
}

test "an accepted endorsement can be withdrawn, and the acceptance keeps its record"
    with scenarios {
  with_example(() => {
    requests = overwritten_limit() + [accepting("S1", "E1"), withdrawing("S2", "E1")]
    write_history(requests)
    printed = printed_report(exit_code: 0)
    expect printed.adjustments[3].amount == 155.18 and printed.price == 1632
    expect summaries(printed.decisions[0].conflicts) == [
      "E1: applied, but it sets the liability limit to 250/500 "
        + "where backdated E2 set it to 500/1000",
    ]

    expect printed.decisions[1].conflicts.is_empty()
  })
}
