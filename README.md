# Backdated policy changes

A library that files a late endorsement beneath the later ones on an insurance policy, reapplies
those that still make sense, and reprices each stretch of coverage. It gives back the timeline, the
premium adjustments and the conflicts for an underwriter to settle. A small command drives it.

## The command

    stet build src/backdate/main.stet -o tmp/backdate
    tmp/backdate example/tables.json example/van.json
    tmp/backdate --json example/tables.json example/van.json

In the example, a van's sale in March is reported after two later changes.
[example/van.txt](example/van.txt) is what it prints. The exit code is 0 with no open conflicts, 1
with some, 2 for bad input and 3 if the report couldn't be written.

The [first file](example/tables.json) has the rating tables. The [second](example/van.json) has the
original policy, and its endorsements **in the order they were received**. A term, like every
period, includes its start date and stops short of its end date. An endorsement has a list of these
changes:

| Change | Its value |
|-|-|
| `add_vehicle` | `{"id", "class", "driver"}` |
| `add_driver`, `reclassify_driver`, `reclassify_vehicle` | `{"id", "class"}` |
| `assign_driver` | `{"vehicle", "driver"}` |
| `add_coverage`, `set_limit` | `{"id", "limit"}`, with the coverage's id |
| `remove_vehicle`, `remove_driver`, `remove_coverage` | the id |

An endorsement that's sent again, with the same id, date and changes, is a *repeat*. It's skipped,
even if the first was set aside, withdrawn or replaced, and the report and the exit code are as if
it weren't there. A different endorsement under a used id is refused, since skipping that would lose
it. So is anything that has a decision's id, even a replacement's.

An underwriter's decisions go among the endorsements, also in the order received:

    {"id": "S1", "withdraws": "E2", "note": "van was sold"}
    {"id": "E4", "replaces": "E3", "note": "wrong date", "effective": "2026-06-01", "changes": [...]}
    {"id": "S2", "accepts": "E1", "note": "checked"}

The report lists them under `decisions`, each with the conflicts that its endorsement had open just
before. If one is refused, the command says which and why, prints no report and exits with 2.

## The library

Add it to your project with `stet add DIR acme/backdate`, where DIR is this folder and `acme` is a
scope of your choice. [backdate.stet](backdate.stet) lists its types, and
[src/ledger.stet](src/ledger.stet) is the one to start from. It reads no files and no clock.

```stet
import time { Date }
import acme/backdate { Endorsement, Ledger }

pub fn report_sale(edit book: Ledger) {  // from Ledger.new(tables, policy)
  march = Date { year: 2026, month: 3, day: 15 }
  sale = Endorsement { id: "E3", effective: march, changes: [:remove_vehicle("van")] }
  Console.print("adjustment: {book.endorse(sale).amount}")
  for stretch in book.timeline.stretches() {
    Console.print("{stretch.period.start}: {stretch.price}")
  }

  for conflict in book.conflicts() { Console.print("{conflict.endorsement}: {conflict.reason}") }
}
```

**Repeats.** For a repeat, `book.endorse` changes nothing, and returns an adjustment of 0.00 under
its id, which isn't recorded. So you can bill whatever comes back.

**Prices.** A version's *rate* is its price for the whole term: for each vehicle and coverage, base
rate × driver factor × limit factor, rounded to the cent. Each day costs its share of the rate in
force, and the total is rounded once. Half a cent goes up.

**Conflicts.** An endorsement is *set aside*, all of it, if it refers to something that isn't on the
policy on its date, adds something that is, or removes a driver who still has a vehicle. One that
*overwrites* a limit, class or driver that a backdated endorsement set stays in force, and is
flagged too. The same goes for one that refers to a *reused id*: a vehicle or driver that a
backdated endorsement removed, and whose id was then added again. Backdated means in force, applied
before it and received after it.

The input can't tell a replacement from the same vehicle or driver put back after a mistaken
removal, so both are flagged. A coverage is never a reused id, since the tables fix what its id
means. In JSON, the reason looks like this:

    {"reused_id": {"item": {"vehicle": "van"}, "backdated": "E2", "added_by": "E4"}}

`added_by` is the last endorsement in force to add that id before the flagged one applies. So an
accepted reused id is open again while a different endorsement is the last to have added it.

If an endorsement is set aside, its conflict's `left_off` has each vehicle, driver or coverage that
it adds and that the policy lacks on its date. It also has each vehicle or driver that it removes
and then adds again, since the one on the policy is still the old one.

**Give each new vehicle or driver a new id.** The input can't tell which of two vehicles or drivers
with one id an endorsement meant. So when an endorsement or a purchase is restored, set aside,
withdrawn or moved, a change can land on the other one, with no conflict.

**Decisions.** `book.conflicts()` has just the open conflicts. Each of these returns one adjustment,
under the decision's own id, and is recorded in `book.decisions`:

| Call | What it does |
|-|-|
| `book.withdraw(id, endorsement, note)` | Moves any endorsement to `book.withdrawn`. Coverage and conflicts become as if it had never been received, so others may be set aside or restored. |
| `book.replace(endorsement, replacement, note)` | Withdraws one and files a new one, received now, in a single step. If it keeps the date, it keeps the old one's place among that date's endorsements, even if that one was set aside, and so is backdated against the later ones. With another date, it goes last. The decision has the new one's id. Withdrawing that doesn't bring the old one back. |
| `book.accept(id, endorsement, note)` | Settles the conflicts that an endorsement in force has open now, for 0.00. It covers exactly those, with every detail of their reasons, even if they go away and return. |

**Speed.** An endorsement reapplies the dates after its own. A withdrawal or a replacement reapplies
the earliest date that it touches, and those after. Each such date copies and rates the policy once,
however many endorsements it has, and each change then costs little. A date that removes drivers
looks through the fleet at most twice, and each removal, even one that's set aside, looks through
that driver's vehicles. Every decision also looks through the whole history for conflicts.

| History | Time |
|-|-|
| 1,000 vehicles and 2,000 endorsements, in date order | 0.6 s |
| The same, each up to a month late | 4 s |
| The same, in random order | about a minute |
| 2,000 purchases on one day, and then 500 withdrawals of any of them | 1 to 2 s |
| 5,000 drivers replaced in December, and then 100 changes for November | 0.5 s |

A busy date is slower if the policy could break the rate cap, had every vehicle and coverage the
tables' largest base rate and factors. It's then rated after each endorsement that applies.

## What's proved

These hold for every call that returns. The terms that the claims use are in the `*_terms.stet` files.
Repeats have their own heading, and the rules
under the other headings don't apply to them.

**Coverage**
- A new ledger has the term, drivers, vehicles and coverages of the policy as issued, and no others.
- Each day of the term is in exactly one stretch. It has the version that comes of applying the
  endorsements that were neither refused nor withdrawn, in date order, however late they were
  received. Those with the same date apply in the order received, except that a replacement which
  keeps the date stands in the old one's place. Days before an endorsement keep their version when
  it's filed.
- An endorsement is applied whole if each of its changes makes sense, and otherwise not at all. Each
  change sets or removes what it names, and nothing else.
- Every vehicle's driver is on the policy.

**Conflicts.** These are about the endorsements that haven't been withdrawn, and a conflict that's
"listed" is one that is either open or accepted. The rules on overwrites and reused ids only protect
an endorsement from one that's *backdated*: in force, applied before it and received after it. Being
restored doesn't make an endorsement backdated. So if a swap of the van for another with the same id
is restored, a sale that was received while it was set aside removes the new van, with no conflict.
- An endorsement is listed as set aside just when it isn't applied, with a reason that is true of
  its first change that makes no sense. Of several, that's about its vehicle before its driver, and
  names a driver's first vehicle by id. Such a conflict is always open.
- An endorsement that refers to something since removed is set aside, unless that id is back on the
  policy by the time that the change applies.
- A set-aside endorsement's `left_off` has just the ids that it adds and the policy lacks on its
  date, and the vehicles and drivers that it removes and then adds again. Any other conflict's
  `left_off` is empty.
- An endorsement is listed as an overwrite if it replaces a backdated endorsement's limit, class or
  driver with a different one. Failing that, it's judged in the same way against the most recently
  received value of those set before it. Nothing else is an overwrite, not even a removal.
- An overwrite gives its field and both values, and each value is one that its endorsement really
  left on the policy.
- An endorsement in force is listed with each vehicle or driver that it refers to and that a
  backdated endorsement removed, even if that id has been added again. Changes that follow its own
  addition of the id don't count.
- No other reused id is listed, so a history received in date order has none, unless it has a
  replacement. Each names a backdated endorsement that removed it, and of several, the one that
  applies last. It also names the last endorsement in force to add the id before the flagged one.
- The report has the ledger's open conflicts and its decisions. The JSON that's printed means that
  report, and the statement ends with a line for each open conflict. What that line says is only
  tested.
- Once it has read its files and accepted their contents, the command exits with 3 if it couldn't
  write the report, or else with 1 if there is an open conflict, and 0 if there's none.

**Decisions**
- A conflict is open unless an acceptance recorded that very conflict. An acceptance closes just the
  open conflicts of its endorsement, changes no coverage and costs nothing.
- A reused id is open unless it was accepted with the `added_by` that it has now.
- Every endorsement that wasn't refused stays on file. It's withdrawn only by a decision that names
  it, and then never applies again.
- Coverage, price and conflicts are worked out from just the endorsements that haven't been
  withdrawn. They keep their places and their order of receipt, and a replacement counts as received
  when it's made.
- Replacing an endorsement with the same date and changes alters no day's coverage, and costs 0.00.
- Each decision is recorded once, with its note and just the conflicts that its endorsement had
  open.

**Repeats**
- Once an endorsement has been filed, other than as a replacement, sending it again is always a
  repeat, whatever has been filed or decided since. Nothing else is a repeat.
- A repeat isn't refused, and leaves the ledger exactly as it was. Its adjustment is 0.00, under its
  id, with no lines and nothing set aside or restored.
- So an endorsement is billed once. Nothing that's sent under a used id is billed, brings back one
  that was withdrawn or replaced, or changes the order received.
- If `endorse` doesn't refuse an endorsement, that very one is on file, with its date and changes.
- If the command accepts a history, it has filed each of its endorsements once, and no others. That
  it makes the decisions in order, and prints the same report without the repeats, is only tested.

**Money**
- Each day is charged at the rate that the tables give its version, as described under Prices. The
  original premium is the rate of the policy as issued.
- Each endorsement or decision adds one adjustment, under its own id, and changes no earlier one.
- The original premium plus all adjustments equals the price worked out day by day, and so does the
  sum of the stretches' prices, both in the ledger and in its report.
- An adjustment's lines cover just the days whose rate changed, once each, with their old and new
  rates. None charges for a rate that fell, or refunds one that rose.
- A stretch's price, or a line of an adjustment, is less than a cent from its exact share.

**Refusals**
- An endorsement, or a replacement, is refused if its id has been used, its date is outside the
  term, or it names something that the tables lack.
- A decision is refused if its id has been used, its note is empty, or it names no endorsement that
  has been received and not withdrawn. So is accepting one that is set aside or has no open
  conflict.
- The ledger refuses no other endorsement or decision, unless applying or reapplying an endorsement
  gives a rate above 10,000,000,000.00, or two factors whose product is above about 92 billion.
- A refused endorsement or decision changes nothing.

## What's only tested

- **Against a separate day-by-day model,** on generated histories with and without decisions and
  repeats: which endorsements an adjustment names as set aside or restored, where stretches start,
  and each conflict's wording. So are the order of the conflicts and of `left_off`, and that neither
  lists anything twice.
- **On thousands of small policies:** that an original policy which makes sense is accepted.
- **By examples:** reading the arguments and the files, refusing a decision that mixes the forms,
  passing what was read to the ledger, and which reason a refusal gives.
- **On the built program,** with 100 vehicles and 500 endorsements: that the statement's Timeline,
  Premium and Decisions sections say what the JSON does, and that each list is in order of id. So is
  that a history with decisions has the same stretches and conflicts, apart from accepted ones, as a
  second history without the withdrawn endorsements, and the same report with repeats as without.
  So is that corrections which keep their dates give the stretches of a history with those in place.
  It's also run with a closed pipe and a full disk.
- **By timing the built program:** that decisions on a busy date, and changes beneath a large
  endorsement, take at most a few times as long as a plainer history does, for each kind of change.
- **From another project:** that it can add the library, name each of its types, run the sample
  above and withdraw an endorsement.

## What's checked at run time

It isn't proved that a call returns. Some arithmetic, indexes and preconditions are checked as the
program runs, and it would panic if one failed. So is that some endorsement added each reused id
again. A period's dates, and the range of each rate and factor, are checked as the command reads
them. In your own code, building one that's invalid panics.
