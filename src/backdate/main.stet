// backdate [--json] TABLES HISTORY
//
// Passes a policy's endorsements and decisions to a ledger in the order received, and prints its
// report.
import cli
import io
import json { Json }
import system
import ../ledger { Adjustment, Endorsement, Ledger, Refusal }
import ../rating { Tables }
import ../report { Report }
import ./history { History, Request, WrittenHistory }
import ./statement

part main_terms, proofs/replay

// Reprices a policy whose endorsements may be backdated. Exits with 1 if a conflict is open.
data Options {
  as_json: Bool,      // print the report as JSON
  tables: cli.File,   // the rating tables, as JSON
  history: cli.File,  // the original policy and its endorsements in the order received, as JSON
}

Options is cli.Cli {
  as_json as "--json", tables as "TABLES", history as "HISTORY"
}

type BadInput { message: Text }

// An unknown name is refused, since skipping a misspelled one could lose a change.
fn load<T: Json + Owned>(file: cli.File) -> T fails BadInput {
  contents = io.read(file.path()) catch e { fail BadInput { message: "{e}" } }
  json.decode_strict<T>(contents) catch e { fail BadInput { message: "{file}: {e}" } }
}

fn load_history(file: cli.File) -> History fails BadInput {
  written = load<WrittenHistory>(file)
  History.of(written) catch e { fail BadInput { message: "{file}: {e}" } }
}

fn replay(take tables: Tables, history: History) -> Ledger fails BadInput {
  claim if succeeds {
    ledger.is_as_issued(result.original, history.policy)
      and result.timeline.term == history.policy.term
  }

  claim if succeeds { has_received(result, without_repeats(history.requests)) }

  var book = Ledger.new(tables, history.policy) catch refusal {
    fail BadInput { message: "the original policy: {refusal}" }
  }

  for at, request in history.requests {
    // The ledger is as the requests so far have left it.
    invariant has_received(book, without_repeats(history.requests[..at]))
    invariant knows_repeats(book, without_repeats(history.requests[..at]))

    spec before = book
    _ = submit(edit book, request) catch refusal {
      kind = if request is :endorse(_) { "endorsement" } else { "decision" }
      fail BadInput { message: "{kind} {request.id()}: {refusal}" }
    }

    proof receiving(without_repeats(history.requests[..at]), request, before, book)
  }

  book
}

fn submit(edit book: Ledger, request: Request) -> Adjustment fails Refusal {
  claim identical(book.original, old book.original) and book.timeline.term == old book.timeline.term
  claim if succeeds {
    if request is :endorse(endorsement) and (old book).was_sent(endorsement) {
      identical(book, old book)
    } else {
      is_next(old book, request, book)
    }
  }

  claim if succeeds {
    every endorsement: Endorsement {
      book.was_sent(endorsement)
        == ((old book).was_sent(endorsement) or request == :endorse(endorsement))
    }
  }

  match request {
    :endorse(endorsement) => book.endorse(endorsement)
    :withdraw(id, endorsement, note) => book.withdraw(id, endorsement, note)
    :replace(endorsement, replacement, note) => book.replace(endorsement, replacement, note)
    :accept(id, endorsement, note) => book.accept(id, endorsement, note)
  }
}

fn formatted(outcome: Report, as_json: Bool) -> Text {
  claim if as_json { json.means(result, outcome) } else { result == statement.render(outcome) }

  if as_json { json.pretty(json.encode(outcome)) + "\n" } else { statement.render(outcome) }
}

// Prints the report, and returns the exit code.
fn deliver(outcome: Report, as_json: Bool) -> u8 {
  claim if io.write_stdout returned _ {
    io.printed() == formatted(outcome, as_json).bytes
      and result == if outcome.conflicts.is_empty() { 0 } else { 1 }
  } else {
    result == 3
  }

  // With `io.with_stdout`, a closed pipe would end the program before it could choose its code.
  io.write_stdout(formatted(outcome, as_json)) catch e {
    return io.report(3, "backdate: the output is incomplete: {e}")
  }

  if outcome.conflicts.is_empty() { 0 } else { 1 }
}

fn main() -> u8 {
  // What's delivered is the replayed ledger's report, and the exit code is that of its delivery.
  claim before deliver(outcome, _) {
    any replay returned book { outcome == Report.of(book) }
  }

  claim after replay(_, _) returned _ { deliver called }
  claim every deliver returned code { result == code }

  // With no report, it has either answered its arguments, as for --help, or refused its input.
  claim deliver called or cli.report called or result == 2
  claim if replay failed _ { result == 2 }

  options = cli.read<Options>("backdate") catch e { return cli.report(e) }
  book = replay(load<Tables>(options.tables), load_history(options.history)) catch bad {
    return io.report(2, "backdate: {system.unquoted_line(bad.message)}")
  }

  deliver(Report.of(book), options.as_json)
}
