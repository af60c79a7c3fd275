// These tests run the real main on a simulated machine, and check what it reads, prints and exits
// with. The tests of the ledger's rules are in src/tests/, a file to each rule.
import server/scenarios { CommandResult, run_command, start_command, write_file }
import ../tests/example {
  example_history, example_tables, filing, printed_conflicts, refused, run_edited, run_with_more,
  write_history,
}
import ../tests/samples { add_driver, assign_driver, reclassify_driver, reclassify_vehicle }

const example_statement: [u8] = embed "../../example/van.txt"

// Runs the scene on a simulated machine that has the command, and the example's files as "tables"
// and "history".
pub fn with_example(scene: fn()) {
  scenarios.run(main, autostart: false, () => {
    write_file("tables", example_tables)
    write_file("history", example_history)
    scene()
  })
}

test "the example's JSON report, with a conflict, exits with 1" with scenarios {
  with_example(() => {
    run = run_command("--json tables history")
    expect run.exit_code == 1 and run.stderr == ""
    printed = json.decode_strict<Report>(run.stdout)
    expect run.stdout.contains(`"decisions": []`)
    expect printed.timeline.map(stretch => stretch.price) == [240, 22.36, 452.05]
    expect printed.timeline[0].vehicles.map(vehicle => vehicle.id) == ["car", "van"]
    expect printed.original_premium == 1200 and printed.price == 714.41
    expect printed.adjustments.map(adjustment => adjustment.amount) == [226.03, 349.15, -1060.77]
    expect json.encode(printed.conflicts)
      == `[{"endorsement":"E2","effective":"2026-05-10","reason":`
        + `{"set_aside":{"missing":{"vehicle":"van"}}},"left_off":[]}]`
  })
}

test "the example's statement" with scenarios {
  with_example(() => {
    expect run_command("tables history")
      == CommandResult { exit_code: 1, stdout: example_statement.utf8_lossy() }
  })
}

test "every kind of conflict reaches the underwriter, in date order" with scenarios {
  with_example(() => {
    write_history([
      filing("E1", "08-01", [:remove_coverage("collision")]),
      filing("E2", "07-01", [:remove_driver("ann")]),
      filing("E3", "06-01", [
        reclassify_vehicle("van", "cargo"),
        assign_driver("van", "ann"),
        reclassify_driver("bob", "young"),
      ]),
      filing("E4", "05-01", [add_driver("bob", "young")]),
      filing("E5", "03-01", [
        reclassify_vehicle("van", "sedan"),
        assign_driver("van", "bob"),
        reclassify_driver("bob", "standard"),
      ]),
    ])

    overwrite = "E3, effective 2026-06-01: applied, but it sets the"
    expected: List<Text> = [
      "E4, effective 2026-05-01: set aside, because driver bob is already on the policy",
      "{overwrite} class of vehicle van to cargo where backdated E5 set it to sedan",
      "{overwrite} driver of vehicle van to ann where backdated E5 set it to bob",
      "{overwrite} class of driver bob to young where backdated E5 set it to standard",
      "E2, effective 2026-07-01: set aside, because driver ann is still assigned to vehicle car",
      "E1, effective 2026-08-01: set aside, because coverage collision is not on the policy",
    ]

    expect printed_conflicts() == expected
    printed = json.decode_strict<Report>(run_command("--json tables history").stdout)
    expect printed.conflicts.map(conflict => conflict.endorsement)
      == ["E4", "E3", "E3", "E3", "E2", "E1"]
  })
}

test "a history with no conflict exits with 0" with scenarios {
  with_example(() => { expect run_edited("2026-03-15", "2026-06-15").exit_code == 0 })
}

test "a report that nobody is reading exits with 3" with scenarios {
  with_example(() => {
    command = start_command(each("tables history", "--json tables history"), has_piped_output: true)
    command.close_output()
    expect command.wait_for_exit(1s) == 3
    expect command.stderr().starts_with("backdate: the output is incomplete")
  })
}

test "bad input prints no report, and says where the mistake is" with scenarios {
  with_example(() => {
    expect run_command("tables x") == refused(`"x": no such file or folder`)
    expect run_edited("2027-01-01", "2026-01-01")
      == refused(`edited: "policy.term": must end after it starts`)
    expect run_edited(`"driver": "ann"`, `"driver": "eve"`)
      == refused("the original policy: driver eve is not on the policy")
    expect run_edited("E2", "E1")
      == refused("endorsement E1: an earlier endorsement has the same id")
    expect run_edited("2026-03-15", "2025-03-15")
      == refused("endorsement E3: 2025-03-15 is outside the term")
    expect run_edited("250/500", "250")
      == refused("endorsement E1: the tables have no liability limit 250")
  })
}

test "a change is never skipped for being misspelled or doubled up" with scenarios {
  with_example(() => {
    run = run_edited(
      `"remove_vehicle": "van"`,
      each(`"remove_vehicel": "van"`, `"remove_vehicle": "van", "remove_driver": "bob"`),
    )

    expect run.exit_code == 2 and run.stdout == ""
    expect run.stderr.contains("endorsements[2].changes[0]")
  })
}

test "an unknown name is refused, and not ignored" with scenarios {
  with_example(() => {
    run = run_edited(`"id": "E3"`, `"id": "E3", "until": "2026-06-01"`)
    expect run.exit_code == 2 and run.stdout == ""
    expect run.stderr.contains("endorsements[2]")
  })
}

test "a rate or factor that is out of range or too fine is refused, and not rounded"
    with scenarios {
  with_example(() => {
    (from, to, reason) = each(
      ("480.00", "480.001", "must have at most 2 digits after the point"),
      ("480.00", "-0.01", "must be 0 to 10000000000"),
      ("480.00", "10000000000.01", "must be 0 to 10000000000"),
      ("1.6", "1.60001", "must have at most 4 digits after the point"),
      ("1.6", "-0.0001", "must be at least 0"),
      ("480.00", "10000000000", "the original policy: the premium is too large to work out"),
    )

    write_file("tables", example_tables.replace(from, to))
    run = run_command("tables history")
    expect run.exit_code == 2 and run.stdout == ""
    expect run.stderr.ends_with(": {reason}\n")
  })
}

test "a missing argument exits with 2" with scenarios {
  with_example(() => {
    expect run_command("tables")
      == refused("too few arguments for TABLES HISTORY: expected 2 (see --help)")
  })
}

test "damaged input is refused, or else balances" (position: u16, byte: u8) with scenarios {
  var both = concat([example_tables, example_history])
  both[Int(position) % both.size] = byte
  with_example(() => {
    write_file("tables", both[..example_tables.size])
    write_file("history", both[example_tables.size..])
    run = run_command("--json tables history")
    if run.stdout == "" {
      expect run.exit_code == 2
    } else {
      printed = json.decode_strict<Report>(run.stdout)
      expect printed.original_premium + printed.adjustments.sum(adjustment => adjustment.amount)
        == printed.timeline.sum(stretch => stretch.price)
    }
  })
}

test "a request that mixes the forms is refused" with scenarios {
  with_example(() => {
    fields = each(
      `"withdraws": "E2", "accepts": "E2"`,
      `"withdraws": "E2", "effective": "2026-06-01"`,
      `"accepts": "E2", "changes": []`,
      `"withdraws": "E2", "replaces": "E3", "effective": "2026-06-01", "changes": []`,
      `"accepts": "E2", "replaces": "E3", "effective": "2026-06-01", "changes": []`,
      `"effective": "2026-06-01", "changes": []`,
    )

    expect run_with_more(`{"id": "S1", "note": "n", ` + fields + "}") == refused(
      "edited: S1 mixes the forms of an endorsement, a withdrawal, a replacement or an acceptance"
    )
  })
}

test "a field that is missing or null is refused" with scenarios {
  with_example(() => {
    expect run_with_more(`{"id": "E4", "changes": []}`)
      == refused(`edited: "endorsements[3].effective": is needed`)
    expect run_with_more(`{"id": "E4", "effective": "2026-06-01"}`)
      == refused(`edited: "endorsements[3].changes": is needed`)
    expect run_with_more(`{"id": "E4", "replaces": "E3", "note": "n", "changes": []}`)
      == refused("edited: decision E4: a replacement needs an effective date and changes")
    expect run_edited(`"id": "E3"`, `"id": "E3", "replaces": null`)
      == refused(`edited: "endorsements[2].replaces": is null`)
  })
}
