// An endorsement or a decision with a mistake in it is refused, and changes nothing. The rate cap
// has its own file.
import time { Date }
import server/scenarios
import ../backdate/history { WrittenRequest }
import ../backdate/main { with_example }
import ../ledger { Endorsement }
import ./example {
  example_ledger, filing, printed_report, refused, run_with_more, withdrawing, write_history,
}
import ./samples {
  after_an_acceptance, assign_driver, bob_takes_van, buy_truck, endorsement, ledger_after,
  liability, limit_raised, reclassify_vehicle, sell_van, set_limit, van_sold, year,
}

test "a refused endorsement changes nothing" {
  var book = ledger_after([limit_raised()])
  expect book.endorse(endorsement("limit", "02-01", [])) fails :duplicate_id
  expect book.endorse(Endorsement { ..van_sold(), effective: year().end }) fails :outside_term(_)
  expect book.endorse(Endorsement {
    ..van_sold(),
    effective: Date { year: 2025, month: 12, day: 31 },
  }) fails :outside_term(_)

  expect book.endorse(endorsement("typo", "02-01", [
    reclassify_vehicle("bus", "crago"),
  ])) fails :unrated(:vehicle_class("crago", _))
  expect book == ledger_after([limit_raised()])
}

test "an id is used up even if it was set aside, and is compared exactly" {
  var book = ledger_after([van_sold(), bob_takes_van()])
  expect book.endorse(endorsement("bob", "02-01", [])) fails :duplicate_id
  expect book.endorse(endorsement(each("Bob", "bob ", ""), "02-01", [])) succeeds
}

test "a name that the tables lack is refused however far into an endorsement it is" {
  var book = ledger_after([])
  changes = List.filled(300, assign_driver("bus", "ann")) + [set_limit("liability", "100K")]
  expect book.endorse(endorsement("typo", "02-01", changes)) fails :unrated(:limit(_))
}

test "a refused withdrawal changes nothing" {
  var book = ledger_after([limit_raised(), van_sold()])
  _ = book.withdraw("S1", "sale", "wrong van")
  before = copy book
  expect book.withdraw(each("limit", "sale"), "limit", "note") fails :duplicate_id
  expect book.withdraw("S1", "limit", "note") fails :id_of_decision
  expect book.withdraw("S2", "limit", "") fails :no_note
  expect book.withdraw("S2", each("E9", "S1", "S2"), "note") fails :unknown_endorsement(_)
  expect book.withdraw("S2", "sale", "note") fails :already_withdrawn("sale")
  expect book.endorse(endorsement("sale", "02-01", [])) fails :duplicate_id
  expect book.endorse(endorsement("S1", "02-01", [])) fails :id_of_decision
  expect book == before
}

test "a refused replacement withdraws nothing" {
  var book = ledger_after([van_sold()])
  expect book.replace("sale", van_sold(), "note") fails :duplicate_id
  expect book.replace("sale", limit_raised(), "") fails :no_note
  expect book.replace("limit", limit_raised(), "note") fails :unknown_endorsement("limit")
  expect book.replace(
    "sale",
    Endorsement { ..limit_raised(), effective: year().end },
    "note",
  ) fails :outside_term(_)
  expect book.replace("sale", endorsement("typo", "02-01", liability("1")), "note") fails :unrated(
    :limit(_)
  )
  expect book == ledger_after([van_sold()])
}

test "a refused acceptance changes nothing" {
  var book = after_an_acceptance()
  _ = book.endorse(endorsement("bus", "06-01", [:remove_vehicle("bus")]))
  before = copy book
  expect book.accept("S2", each("may", "march"), "note") fails :no_open_conflict(_)
  expect book.accept("S2", "bus", "note") fails :not_in_force("bus")
  expect book.accept("S2", "S1", "note") fails :unknown_endorsement("S1")
  expect book.accept("S1", "may", "note") fails :id_of_decision
  expect book.accept("S2", "may", "") fails :no_note
  expect book == before
}

test "a decision that is refused after the example leaves its ledger as it was" {
  var book = example_ledger()
  next_year = Endorsement { id: "E4", effective: book.timeline.term.end, changes: sell_van() }
  expect book.accept("S1", "E2", "n") fails :not_in_force("E2")
  expect book.accept("S1", "E1", "n") fails :no_open_conflict("E1")
  expect book.withdraw("S1", "E9", "n") fails :unknown_endorsement("E9")
  expect book.withdraw("E1", "E2", "n") fails :duplicate_id
  expect book.withdraw("S1", "E2", "") fails :no_note
  expect book.replace("E3", next_year, "n") fails :outside_term(_)
  expect book == example_ledger()

  _ = book.withdraw("S1", "E2", "n")
  settled = copy book
  expect book.withdraw("S2", each("E2", "S1"), "n") fails
  expect book == settled
}

// The rest run the command, with the tables and the policy in example/.

test "a refused decision prints no report, and says which and why" with scenarios {
  with_example(() => {
    withdrawal = `{"id": "S1", "withdraws": "E2", "note": "sold"}, `
    cases: List<(Text, Text)> = [
      (
        `{"id": "S1", "accepts": "E2", "note": "n"}`,
        "decision S1: endorsement E2 is set aside, so it can't be accepted",
      ),
      (
        `{"id": "S1", "accepts": "E1", "note": "n"}`,
        "decision S1: endorsement E1 has no open conflict",
      ),
      (
        `{"id": "S1", "withdraws": "E9", "note": "n"}`,
        "decision S1: no endorsement E9 has been received",
      ),
      (
        `{"id": "E1", "withdraws": "E2", "note": "n"}`,
        "decision E1: an earlier endorsement has the same id",
      ),
      (`{"id": "S1", "withdraws": "E2", "note": ""}`, "decision S1: its note is missing or empty"),
      (`{"id": "S1", "withdraws": "E2"}`, "decision S1: its note is missing or empty"),
      (
        `{"id": "E4", "replaces": "E3", "note": "n", "effective": "2027-01-01", `
          + `"changes": [{"remove_vehicle": "van"}]}`,
        "decision E4: 2027-01-01 is outside the term",
      ),
      (
        withdrawal + `{"id": "S2", "withdraws": "E2", "note": "n"}`,
        "decision S2: endorsement E2 has already been withdrawn or replaced",
      ),
      (
        withdrawal + `{"id": "S2", "withdraws": "S1", "note": "n"}`,
        "decision S2: no endorsement S1 has been received",
      ),
      (
        withdrawal + `{"id": "S1", "effective": "2026-06-01", "changes": []}`,
        "endorsement S1: an earlier decision has the same id",
      ),
    ]

    for (more, message) in cases { expect run_with_more(more) == refused(message) }
  })
}

test "a note of just one space isn't empty" with scenarios {
  with_example(() => {
    withdrawal = WrittenRequest { ..withdrawing("S1", "E1"), note: " " }
    write_history([filing("E1", "04-01", buy_truck()), withdrawal])
    printed = printed_report(exit_code: 0)
    expect printed.adjustments[1].amount == -542.47 and printed.price == 1200
  })
}
