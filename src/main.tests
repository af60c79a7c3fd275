// These tests run the real main on a simulated machine.
import server/scenarios { CommandResult, run_command, start_command, write_file }

const example_tables: [u8] = embed "../example/tables.json"
const example_history: [u8] = embed "../example/van.json"
const example_statement: [u8] = embed "../example/van.txt"

fn with_example(scene: fn()) {
  scenarios.run(main, autostart: false, () => {
    write_file("tables", example_tables)
    write_file("history", example_history)
    scene()
  })
}

// Runs the example with one piece of its history replaced.
fn run_edited(from: Str, to: Str) -> CommandResult {
  write_file("edited", example_history.replace(from, to))
  run_command("tables edited")
}

fn refused(message: Str) -> CommandResult {
  CommandResult { exit_code: 2, stderr: "backdate: {message}\n" }
}

test "the example's JSON report, with a conflict, exits with 1" with scenarios {
  with_example(() => {
    run = run_command("--json tables history")
    expect run.exit_code == 1 and run.stderr == ""
    printed = json.decode_strict<Report>(run.stdout)
    expect printed.timeline.map(stretch => stretch.price) == [240, 22.36, 452.05]
    expect printed.timeline[0].vehicles.map(vehicle => vehicle.id) == ["car", "van"]
    expect printed.original_premium == 1200 and printed.price == 714.41
    expect printed.adjustments.map(adjustment => adjustment.amount) == [226.03, 349.15, -1060.77]
    expect json.encode(printed.conflicts)
      == `[{"endorsement":"E2","effective":"2026-05-10","reason":{"set_aside":{"missing":{"vehicle":"van"}}}}]`
  })
}

test "the example's statement" with scenarios {
  with_example(() => {
    expect run_command("tables history")
      == CommandResult { exit_code: 1, stdout: example_statement.utf8_lossy() }
  })
}

test "a history with no conflict exits with 0" with scenarios {
  with_example(() => { expect run_edited("2026-03-15", "2026-06-15").exit_code == 0 })
}

test "a report that nobody is reading exits with 3" with scenarios {
  with_example(() => {
    command = start_command(each("tables history", "--json tables history"), has_piped_output: true)
    command.close_output()
    expect command.wait_for_exit(1s) == 3
    expect command.stderr().starts_with("backdate: the output is incomplete")
  })
}

test "bad input prints no report, and says where the mistake is" with scenarios {
  with_example(() => {
    expect run_command("tables x") == refused(`"x": no such file or folder`)
    expect run_edited("2027-01-01", "2026-01-01")
      == refused(`edited: "policy.term": must end after it starts`)
    expect run_edited(`"driver": "ann"`, `"driver": "eve"`)
      == refused("the original policy: driver eve is not on the policy")
    expect run_edited("E2", "E1")
      == refused("endorsement E1: an earlier endorsement has the same id")
    expect run_edited("2026-03-15", "2025-03-15")
      == refused("endorsement E3: 2025-03-15 is outside the term")
    expect run_edited("250/500", "250")
      == refused("endorsement E1: the tables have no liability limit 250")
  })
}

test "a change is never skipped for being misspelled or doubled up" with scenarios {
  with_example(() => {
    run = run_edited(
      `"remove_vehicle": "van"`,
      each(`"remove_vehicel": "van"`, `"remove_vehicle": "van", "remove_driver": "bob"`),
    )

    expect run.exit_code == 2 and run.stdout == ""
    expect run.stderr.contains("endorsements[2].changes[0]")
  })
}

test "damaged input is refused, or else balances" (position: u16, byte: u8) with scenarios {
  var both = concat([example_tables, example_history])
  both[Int(position) % both.size] = byte
  with_example(() => {
    write_file("tables", both[..example_tables.size])
    write_file("history", both[example_tables.size..])
    run = run_command("--json tables history")
    if run.stdout == "" {
      expect run.exit_code == 2
    } else {
      printed = json.decode_strict<Report>(run.stdout)
      expect printed.original_premium + printed.adjustments.sum(adjustment => adjustment.amount)
        == printed.timeline.sum(stretch => stretch.price)
    }
  })
}
