// backdate [--json] TABLES HISTORY
//
// Passes a policy's endorsements to a ledger in the order received, and prints its report.
import cli
import io
import json { Json }
import system
import ../ledger { Endorsement, Ledger, Policy }
import ../rating { Tables }
import ../report { Report }
import ./statement

// Reprices a policy whose endorsements may be backdated. Exits with 1 if there are conflicts.
data Options {
  as_json: Bool,      // print the report as JSON
  tables: cli.File,   // the rating tables, as JSON
  history: cli.File,  // the original policy and its endorsements in the order received, as JSON
}

Options is cli.Cli {
  as_json as "--json", tables as "TABLES", history as "HISTORY"
}

data History is Json { policy: Policy, endorsements: List<Endorsement> }

type BadInput { message: Text }

// An unknown name is refused, since skipping a misspelled one could lose a change.
fn load<T: Json + Owned>(file: cli.File) -> T fails BadInput {
  contents = io.read(file.path()) catch e { fail BadInput { message: "{e}" } }
  json.decode_strict<T>(contents) catch e { fail BadInput { message: "{file}: {e}" } }
}

// The ledger has just these endorsements on file, and knows that they came in this order.
spec fn has_received(book: Ledger, endorsements: [Endorsement]) -> Bool {
  book.entries.size == endorsements.size and every at, endorsement in endorsements {
    book.entries.any(entry => entry.endorsement == endorsement and entry.received == at)
  }
}

fn replay(take tables: Tables, history: History) -> Ledger fails BadInput {
  claim if succeeds {
    ledger.is_as_issued(result.original, history.policy)
      and result.timeline.term == history.policy.term
  }

  claim if succeeds { has_received(result, history.endorsements) }

  var book = Ledger.new(tables, history.policy) catch refusal {
    fail BadInput { message: "the original policy: {refusal}" }
  }

  for at, endorsement in history.endorsements {
    invariant has_received(book, history.endorsements[..at])

    _ = book.endorse(endorsement) catch refusal {
      fail BadInput { message: "endorsement {endorsement.id}: {refusal}" }
    }
  }

  book
}

fn formatted(outcome: Report, as_json: Bool) -> Text {
  claim if as_json { json.means(result, outcome) } else { result == statement.render(outcome) }

  if as_json { json.pretty(json.encode(outcome)) + "\n" } else { statement.render(outcome) }
}

// Prints the report, and returns the exit code.
fn deliver(outcome: Report, as_json: Bool) -> u8 {
  claim if io.write_stdout returned _ {
    io.printed() == formatted(outcome, as_json).bytes
      and result == if outcome.conflicts.is_empty() { 0 } else { 1 }
  } else {
    result == 3
  }

  // With `io.with_stdout`, a closed pipe would end the program before it could choose its code.
  io.write_stdout(formatted(outcome, as_json)) catch e {
    return io.report(3, "backdate: the output is incomplete: {e}")
  }

  if outcome.conflicts.is_empty() { 0 } else { 1 }
}

fn main() -> u8 {
  // What's delivered is the replayed ledger's report, and the exit code is that of its delivery.
  claim before deliver(outcome, _) {
    any replay returned book { outcome == Report.of(book) }
  }

  claim after replay(_, _) returned _ { deliver called }
  claim every deliver returned code { result == code }

  // With no report, it has either answered its arguments, as for --help, or refused its input.
  claim deliver called or cli.report called or result == 2
  claim if replay failed _ { result == 2 }

  options = cli.read<Options>("backdate") catch e { return cli.report(e) }
  book = replay(load<Tables>(options.tables), load<History>(options.history)) catch bad {
    return io.report(2, "backdate: {system.unquoted_line(bad.message)}")
  }

  deliver(Report.of(book), options.as_json)
}
