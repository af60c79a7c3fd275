// An endorsement that undoes what a backdated one set stays in force, and is flagged.
import json
import server/scenarios { run_command }
import ../backdate/main { with_example }
import ../policy { Change }
import ../report { Report }
import ./example { filing, printed_conflicts, write_history }
import ./samples {
  add_driver, add_vehicle, assign_driver, conflicts_after, endorsement, ledger_after, liability,
  reclassify_driver, reclassify_vehicle, sell_van, set_limit,
}

test "an endorsement that overwrites a backdated one stays in force, and is flagged" {
  received = [
    endorsement("may", "05-01", liability("300k")),
    endorsement("march", "03-01", liability("500k")),
  ]
  expect conflicts_after(received) == [
    "may: applied, but it sets the liability limit to 300k where backdated march set it to 500k",
  ]
  expect ledger_after(received).timeline.latest().coverages["liability"].limit == "300k"
}

test "every field can be overwritten" {
  conflicts = ledger_after([
    endorsement("hire", "01-01", [add_driver("bob", "young")]),
    endorsement("may", "05-01", [
      :remove_vehicle("van"),
      add_vehicle("van", "cargo", "ann"),
      reclassify_driver("ann", "standard"),
    ]),
    endorsement("march", "03-01", [
      reclassify_vehicle("van", "sedan"),
      assign_driver("van", "bob"),
      reclassify_driver("ann", "young"),
    ]),
  ]).conflicts()

  fields = conflicts.filter_map(conflict => if conflict.reason is :overwrites(overwrite) {
    overwrite.field
  } else {
    none
  })

  expect fields == [:vehicle_class("van"), :vehicle_driver("van"), :driver_class("ann")]
}

test "changing a field in sequence, or to the same value, is no conflict" {
  (march, may) = (
    endorsement("march", "03-01", liability("500k")),
    endorsement("may", "05-01", liability("300k")),
  )
  expect conflicts_after([march, may]).is_empty()
  expect conflicts_after([may, endorsement("again", "05-01", liability("500k"))]).is_empty()
  expect conflicts_after([may, endorsement("march", "03-01", liability("300k"))]).is_empty()
}

test "a backdated change that was itself corrected no longer counts" {
  expect conflicts_after([
    endorsement("may", "05-01", liability("300k")),
    endorsement("march", "03-01", liability("500k")),
    endorsement("correction", "03-01", liability("300k")),
  ]).is_empty()
}

test "an overwrite stays listed when a still earlier change is reported" {
  february = each("300k", "100k")
  expect conflicts_after([
    endorsement("may", "05-01", liability("300k")),
    endorsement("march", "03-01", liability("500k")),
    endorsement("february", "02-01", liability(february)),
  ])
    == [
      "march: applied, but it sets the liability limit to 500k "
        + "where backdated february set it to {february}",
      "may: applied, but it sets the liability limit to 300k where backdated march set it to 500k",
    ]
}

test "each endorsement that was written without knowing of a backdated value is flagged" {
  expect conflicts_after([
    endorsement("april", "04-01", liability("300k")),
    endorsement("may", "05-01", liability("100k")),
    endorsement("march", "03-01", liability("500k")),
  ])
    == [
      "april: applied, but it sets the liability limit to 300k where backdated march set it to 500k",
      "may: applied, but it sets the liability limit to 100k where backdated march set it to 500k",
    ]
}

test "removing what a backdated endorsement changed is no conflict" {
  expect conflicts_after([
    endorsement("sale", "05-01", sell_van()),
    endorsement("class", "03-01", [reclassify_vehicle("van", "sedan")]),
  ]).is_empty()
}

test "a value that its own endorsement goes on to remove is no conflict" {
  hire = endorsement("hire", "01-01", [add_driver("bob", "young")])
  sale = [assign_driver("van", "ann"), Change.remove_driver("bob"), :remove_vehicle("van")]
  expect conflicts_after([
    hire,
    endorsement("sale", "05-01", sale),
    endorsement("march", "03-01", [assign_driver("van", "bob")]),
  ]).is_empty()

  expect conflicts_after([
    hire,
    endorsement("sale", "03-01", sell_van()),
    endorsement("back", "05-01", [add_vehicle("van", "cargo", "bob")]),
    endorsement("loan", "04-01", [add_vehicle("van", "cargo", "ann"), :remove_vehicle("van")]),
  ]).is_empty()
}

test "an overwrite is found however far into either endorsement it is" {
  hires = List.filled_by(300, n => add_driver("driver {n}", "young"))
  dismissals = List.filled_by(300, n => Change.remove_driver("driver {n}"))
  expect conflicts_after([
    endorsement("may", "05-01", dismissals + [set_limit("liability", "300k")]),
    endorsement("march", "03-01", hires + [set_limit("liability", "500k")]),
  ])
    == [
      "may: applied, but it sets the liability limit to 300k where backdated march set it to 500k",
    ]
}

// The rest run the command, with the tables and the policy in example/.

test "an overwrite alone is printed, and exits with 1" with scenarios {
  with_example(() => {
    write_history([
      filing("may", "05-01", liability("250/500")),
      filing("march", "03-01", liability("500/1000")),
    ])

    expect printed_conflicts() == [
      "may, effective 2026-05-01: applied, but it sets the liability limit to 250/500 "
        + "where backdated march set it to 500/1000",
    ]

    run = run_command("--json tables history")
    expect run.exit_code == 1
    expect json.encode(json.decode_strict<Report>(run.stdout).conflicts)
      == `[{"endorsement":"may","effective":"2026-05-01","reason":{"overwrites":{"field":`
        + `{"limit":"liability"},"value":"250/500","backdated":"march",`
        + `"backdated_value":"500/1000"}},"left_off":[]}]`
  })
}
