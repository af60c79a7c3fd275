import ../ledger { Endorsement }
import ../tests/samples {
  add_driver, add_vehicle, assign_driver, buy_van, endorsement, ledger_after, reclassify_vehicle,
  sell_van,
}

fn statement_after(received: [Endorsement]) -> Text { render(Report.of(ledger_after(received))) }

test "an empty list says so" {
  text = statement_after([endorsement("drop", "12-31", [:remove_coverage("liability")])])
  expect text.contains("2026-12-31 until 2027-01-01: 0.00 for 1 day at a rate of 0.00\n")
  expect text.contains("limits:   none\n")
  expect text.ends_with("Conflicts\n  none\n")
}

test "an endorsement that is restored is named" {
  text = statement_after([
    endorsement("sale", "05-01", [:remove_vehicle("bus")]),
    endorsement("purchase", "03-01", [add_vehicle("bus", "cargo", "ann")]),
  ])

  expect text.contains("sale is set aside\n") and text.contains("sale is restored\n")
}

test "each endorsement that an adjustment sets aside or restores is named" {
  text = statement_after([
    endorsement("class", "05-01", [reclassify_vehicle("van", "cargo")]),
    endorsement("driver", "06-01", [assign_driver("van", "ann")]),
    endorsement("sale", "03-01", sell_van()),
    endorsement("back", "04-01", buy_van()),
  ])

  expect text.contains("    class is set aside\n    driver is set aside\n")
  expect text.contains("    class is restored\n    driver is restored\n")
}

test "a conflict's line ends with what it leaves off" {
  text = statement_after([
    endorsement("E1", "05-01", [
      :remove_vehicle("bus"),
      add_vehicle("truck", "cargo", "ann"),
      add_driver("cy", "young"),
    ]),
  ])

  expect text.ends_with("bus is not on the policy; this leaves off vehicle truck, driver cy\n")
}

test "an id can't forge a line" {
  text = statement_after([endorsement("a\nforged", "05-01", [:remove_vehicle("b\nforged")])])
  expect not text.lines().any(line => line.trim().starts_with("forged"))
}

test "decisions are listed as received, and a replacement is billed as an endorsement" {
  var book = ledger_after([
    endorsement("E1", "05-01", [reclassify_vehicle("van", "cargo")]),
    endorsement("E2", "03-01", [reclassify_vehicle("van", "sedan")]),
  ])

  _ = book.accept("S2", "E1", "checked")
  _ = book.replace("E2", endorsement("E3", "04-01", []), "wrong van")
  _ = book.withdraw("S1", "E3", "empty")
  text = render(Report.of(book))
  expect text.ends_with("""
    1095.00

    Decisions
      S2 accepts E1: checked
        E1, effective 2026-05-01: applied, but it sets the class of vehicle van to cargo where backdated E2 set it to sedan
      E3 replaces E2: wrong van
      S1 withdraws E3: empty

    Conflicts
      none

    """)
  expect ["decision S2 ", "endorsement E3 ", "decision S1 "].all(
    label => text.contains("\n  {label}")
  )
}

test "a note can't forge a line" {
  var book = ledger_after([endorsement("E1", "05-01", [])])
  _ = book.withdraw("S1\nforged", "E1", "a\nforged")
  expect not render(Report.of(book)).lines().any(line => line.trim().starts_with("forged"))
}
