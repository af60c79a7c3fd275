// What the tests of the command share: the files in example/, a way to give their policy another
// history, and ways to read what is printed. `with_example` in main.tests starts the machine that
// the command runs on.
import json
import server/scenarios { CommandResult, run_command, write_file }
import ../backdate/history { History, WrittenHistory, WrittenRequest }
import ../ledger { Ledger }
import ../policy { Change }
import ../rating { Tables }
import ../report { Report }
import ./samples { day, liability }

pub const example_tables: [u8] = embed "../../example/tables.json"
pub const example_history: [u8] = embed "../../example/van.json"

fn written_example() -> WrittenHistory { json.decode_strict<WrittenHistory>(example_history) }

// E1 raises the limit in April, E2 gives Bob the van in May, and E3 sells it in March.
pub fn example_requests() -> List<WrittenRequest> { written_example().endorsements }

// E1 sets the limit for May, and so overwrites the one that E2 then sets for March.
pub fn overwritten_limit() -> List<WrittenRequest> {
  [filing("E1", "05-10", liability("250/500")), filing("E2", "03-15", liability("500/1000"))]
}

pub fn filing(id: Str, month_and_day: Str, changes: [Change]) -> WrittenRequest {
  WrittenRequest { id, effective: day(month_and_day), changes: changes }
}

pub fn withdrawing(id: Str, target: Str) -> WrittenRequest {
  WrittenRequest { id, withdraws: target, note: "n" }
}

pub fn accepting(id: Str, target: Str) -> WrittenRequest {
  WrittenRequest { id, accepts: target, note: "n" }
}

pub fn replacing(target: Str, replacement: WrittenRequest) -> WrittenRequest {
  WrittenRequest { ..replacement, replaces: target, note: "n" }
}

// Gives the example's policy these requests in place of its own, for the runs that follow.
pub fn write_history(requests: [WrittenRequest]) {
  write_file("history", json.encode(WrittenHistory { ..written_example(), endorsements: requests }))
}

// Runs the command for its JSON report.
pub fn printed_report(exit_code: Int) -> Report {
  run = run_command("--json tables history")
  expect run.exit_code == exit_code and run.stderr == ""
  json.decode_strict<Report>(run.stdout)
}

// Runs the command for its statement, and returns the lines of the last section.
pub fn printed_conflicts() -> List<Text> {
  run = run_command("tables history")
  expect run.exit_code == 1 and run.stderr == ""
  section = run.stdout.cut_text("\nConflicts\n").1 else panic("it has no such section")
  section.lines().map(line => Text(line.trim()))
}

// How the statement words a reused id.
pub fn reused(item: Str, backdated: Str, added_by: Str) -> Text {
  "applied, but it refers to {item}, which backdated {backdated} removed "
    + "and {added_by} then added again"
}

// Runs the example with one piece of its history's text replaced.
pub fn run_edited(from: Str, to: Str) -> CommandResult {
  write_file("edited", example_history.replace(from, to))
  run_command("tables edited")
}

// Runs the example with more text after its three endorsements.
pub fn run_with_more(more: Str) -> CommandResult { run_edited(`"van"}]}`, `"van"}]}, ` + more) }

pub fn refused(message: Str) -> CommandResult {
  CommandResult { exit_code: 2, stderr: "backdate: {message}\n" }
}

// The example's ledger, for tests that don't run the command.
pub fn example_ledger() -> Ledger {
  history = History.of(written_example())
  var book = Ledger.new(json.decode_strict<Tables>(example_tables), history.policy)
  for request in history.requests {
    :endorse(next) = request else panic("the example has no decisions")
    _ = book.endorse(next)
  }

  book
}
