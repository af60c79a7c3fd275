# Backdated policy changes

A library that files a late endorsement beneath the later ones on an insurance policy, reapplies
those that still make sense, and reprices each stretch of coverage. It gives back the timeline, the
premium adjustments and the conflicts for an underwriter. A small command drives it.

## The command

    stet build
    tmp/main example/tables.json example/van.json
    tmp/main --json example/tables.json example/van.json

In the example, a van's sale in March is reported after two later changes.
[example/van.txt](example/van.txt) is what it prints. The exit code is 0 with no conflicts, 1 with
some, 2 for bad input and 3 if the output couldn't be written.

The [first file](example/tables.json) has the rating tables. The [second](example/van.json) has the
original policy, and its endorsements **in the order they were received**. A term, like every
period, includes its start date and stops short of its end date. An endorsement has a list of these
changes:

| Change | Its value |
|-|-|
| `add_vehicle` | `{"id", "class", "driver"}` |
| `add_driver`, `reclassify_driver`, `reclassify_vehicle` | `{"id", "class"}` |
| `assign_driver` | `{"vehicle", "driver"}` |
| `add_coverage`, `set_limit` | `{"id", "limit"}`, with the coverage's id |
| `remove_vehicle`, `remove_driver`, `remove_coverage` | the id |

## The library

Start from [src/ledger.stet](src/ledger.stet). It reads no files and no clock.

```stet
import time { Date }
import ./ledger { Endorsement, Ledger }

fn report_sale(edit book: Ledger) {  // from Ledger.new(tables, policy)
  march = Date { year: 2026, month: 3, day: 15 }
  sale = Endorsement { id: "E3", effective: march, changes: [:remove_vehicle("van")] }
  Console.print("adjustment: {book.endorse(sale).amount}")
  for stretch in book.timeline.stretches() {
    Console.print("{stretch.period.start}: {stretch.price}")
  }

  for conflict in book.conflicts() { Console.print("{conflict.endorsement}: {conflict.reason}") }
}
```

**Prices.** A version's *rate* is its price for the whole term: for each vehicle and coverage, base
rate × driver factor × limit factor, rounded to the cent. Each day costs its share of the rate in
force, and the total is rounded once. Half a cent goes up.

**Conflicts.** An endorsement is *set aside*, all of it, if it refers to something that isn't on the
policy on its date, adds something that is, or removes a driver who still has a vehicle. One that
*overwrites* a limit, class or driver that a backdated endorsement set stays in force, and is
flagged too.

**Speed.** Each endorsement that is reapplied copies and rates the policy once. With 1,000 vehicles,
2,000 endorsements take about a second in date order, and two minutes in random order.

## What's proved

For every call that returns:

- Each day of the term is in exactly one stretch.
- Each day has the version that comes of applying the endorsements in date order, however late they
  were received, and is charged at that version's rate. Days before an endorsement keep their
  version.
- Every accepted endorsement stays on file. It's applied whole, or else not at all and listed as a
  conflict. It's always a conflict if it refers to something that's gone and doesn't add it back
  first.
- The original premium plus all adjustments equals the price worked out day by day, and so does the
  sum of the stretches' prices. No line of an adjustment charges for a rate that fell, or refunds
  one that rose.
- Every vehicle's driver is on the policy.
- A refused endorsement changes nothing.

## What's only tested

What each kind of change does, that one which makes sense is accepted and applied, the rate that the
tables give a version, the finding of overwrites, and which days and endorsements an adjustment
names. These are compared with a separate day-by-day model on generated histories. Refusals, reading
the files and printing the report are tested by examples. Arithmetic is checked for overflow at run
time.
