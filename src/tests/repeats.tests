// An endorsement that is sent again is skipped. Anything else under a used id is refused.
import server/scenarios { run_command }
import ../backdate/main { with_example }
import ../ledger { Endorsement, Ledger }
import ./example {
  accepting, example_ledger, example_requests, filing, overwritten_limit, printed_conflicts,
  printed_report, refused, replacing, withdrawing, write_history,
}
import ./samples {
  bob_takes_van, bus_bought, buy_truck, clashes, day, endorsement, give_bob_the_van, ledger_after,
  liability, limit_raised, sell_van, van_sold, year, zero_adjustment,
}

fn sold_in_may() -> Endorsement { endorsement("may", "05-20", sell_van()) }

// The limit is in force, Bob is set aside, the purchase is withdrawn, and May's sale is replaced by
// the one in March.
fn with_each_state() -> Ledger {
  var book = ledger_after([limit_raised(), bob_takes_van(), bus_bought(), sold_in_may()])
  _ = book.withdraw("S1", "bus", "not bought")
  _ = book.replace("may", van_sold(), "wrong date")
  expect clashes(book) == ["bob: vehicle van is not on the policy"]
  book
}

test "a repeat costs nothing and changes nothing, whatever became of the first" {
  var book = with_each_state()
  again = each(limit_raised(), bob_takes_van(), bus_bought(), sold_in_may())
  expect book.endorse(again) == zero_adjustment(again.id)
  expect book == with_each_state()
}

test "a repeat after the example returns 0.00, and leaves its ledger as it was" {
  var book = example_ledger()
  for again in [
    endorsement("E1", "04-01", liability("250/500")),
    endorsement("E2", "05-10", give_bob_the_van()),
  ] {
    expect book.endorse(again) == zero_adjustment(again.id)

    expect book == example_ledger()
  }
}

test "a different endorsement under an id on file is refused, and not silently dropped" {
  var book = with_each_state()
  first = each(limit_raised(), bob_takes_van(), bus_bought(), sold_in_may())
  different = each(
    Endorsement { ..first, effective: day("06-01") },
    Endorsement { ..first, effective: year().end },
    Endorsement { ..first, changes: [] },
    Endorsement { ..first, changes: first.changes + [:remove_vehicle("car")] },
    Endorsement { ..bob_takes_van(), changes: bob_takes_van().changes.reversed() },
  )

  expect book.endorse(different) fails :duplicate_id
  expect book == with_each_state()
}

test "a replacement is never a repeat, even once it's withdrawn" {
  var book = with_each_state()
  if each(false, true) { _ = book.withdraw("S2", "sale", "not sold") }
  before = copy book
  expect book.endorse(van_sold()) fails :duplicate_id
  expect book.replace(each("may", "limit"), van_sold(), "wrong date") fails :duplicate_id
  expect book == before
}

test "an endorsement that was refused is judged afresh when it's sent again" {
  var book = example_ledger()
  june = endorsement("E4", "06-01", buy_truck())
  next_year = Endorsement { ..june, effective: book.timeline.term.end }
  for _ in 0..2 { expect book.endorse(next_year) fails :outside_term(_) }
  expect book.endorse(june).amount == 527.67 and book.adjustments.size == 4
}

// The rest run the command, with the tables and the policy in example/.

test "a repeat leaves the example's statement and JSON exactly as they were" with scenarios {
  with_example(() => {
    command = each("tables history", "--json tables history")
    without = run_command(command)
    again = example_requests()[each(0..3)]
    write_history(example_requests() + [again])
    expect printed_report(exit_code: 1).adjustments.size == 3
    expect run_command(command) == without
  })
}

test "a purchase sent three times is billed once, but another id is no repeat" with scenarios {
  with_example(() => {
    thrice = List.filled(3, filing("E1", "04-01", buy_truck()))
    write_history(thrice)
    printed = printed_report(exit_code: 0)
    expect printed.adjustments.map(adjustment => adjustment.amount) == [542.47]
    expect printed.price == 1742.47

    write_history(thrice + [filing("E2", "04-01", buy_truck())])
    expect printed_conflicts()
      == ["E2, effective 2026-04-01: set aside, because vehicle truck is already on the policy"]
  })
}

test "a repeat neither settles an overwrite nor reopens it" with scenarios {
  with_example(() => {
    may = overwritten_limit()[0]
    requests = overwritten_limit() + [may]
    write_history(requests)
    expect printed_report(exit_code: 1).price == 1476.82
    expect printed_conflicts() == [
      "E1, effective 2026-05-10: applied, but it sets the liability limit to 250/500 "
        + "where backdated E2 set it to 500/1000",
    ]

    write_history(requests + [accepting("S1", "E1"), may])
    expect printed_report(exit_code: 0).price == 1476.82
  })
}

test "a repeat doesn't undo a correction of the same date" with scenarios {
  with_example(() => {
    first = filing("E1", "05-10", liability("250/500"))
    correction = filing("E2", "05-10", liability("500/1000"))
    write_history([first, correction, first])
    printed = printed_report(exit_code: 0)
    expect printed.timeline.map(stretch => "{stretch.period.start} {stretch.coverages[0].limit}")
      == ["2026-01-01 100/300", "2026-05-10 500/1000"]
    expect printed.price == 1549.15
  })
}

test "a repeat doesn't bring back a sale that was withdrawn or replaced" with scenarios {
  with_example(() => {
    sale = filing("E3", "03-15", sell_van())
    write_history(example_requests() + [withdrawing("S1", "E3"), sale])
    withdrawn = printed_report(exit_code: 0)
    expect withdrawn.adjustments.size == 4 and withdrawn.price == 1775.18

    june = replacing("E3", filing("E4", "06-01", sell_van()))
    write_history(example_requests() + [june, sale])
    replaced = printed_report(exit_code: 0)
    expect replaced.adjustments.size == 4 and replaced.price == 930.90
  })
}

test "nothing with a decision's id is a repeat" with scenarios {
  with_example(() => {
    (withdrawal, june) = (withdrawing("S1", "E2"), filing("E4", "06-01", sell_van()))
    (decision, next, message) = each(
      (withdrawal, withdrawal, "decision S1: an earlier decision has the same id"),
      (
        withdrawal,
        filing("S1", "06-01", buy_truck()),
        "endorsement S1: an earlier decision has the same id",
      ),
      (
        replacing("E3", june),
        replacing("E3", june),
        "decision E4: an earlier endorsement has the same id",
      ),
      (replacing("E3", june), june, "endorsement E4: an earlier endorsement has the same id"),
    )

    write_history(example_requests() + [decision, next])
    expect run_command("tables history") == refused(message)
  })
}

test "a purchase under the sale's id stops the run, and isn't silently dropped" with scenarios {
  with_example(() => {
    write_history(example_requests() + [filing("E3", "06-01", buy_truck())])
    expect run_command("tables history")
      == refused("endorsement E3: an earlier endorsement has the same id")
  })
}
