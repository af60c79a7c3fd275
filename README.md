# Backdated policy changes

A customer reports in June that a van was sold in March, but their insurance policy has been changed
twice since then. This library slips the late change in beneath the later ones, and works out what
was really covered on each day, what to charge or refund, and which of the later changes an
underwriter needs to look at. A small command drives it.

The rest of this page relies on these words:

- An **endorsement** is a list of changes to a policy's vehicles, drivers and limits, with the date
  on which they take effect. Endorsements apply in date order, whenever they were received.
- A **version** is all that the policy covers on one day, and a **stretch** is a run of days that
  share a version. The stretches make up the policy's **timeline**.
- An endorsement is **set aside** if it makes no sense on its date, such as one that gives a driver
  a van that has been sold. It stays on file, but none of it is in force. It's **restored**, and
  billed, if a further endorsement or decision makes sense of it.
- An endorsement is **backdated** against another if it's in force and applies before the other, but
  was received after it. So the other was written without knowing of it.
- A **conflict** is something that an underwriter has to look at, such as an endorsement that is set
  aside. It's open until it goes away, or the underwriter settles it with a **decision**.
- An **adjustment** is the charge or refund that comes of one endorsement or decision.

## An example

[example/tables.json](example/tables.json) has an insurer's rating tables.
[example/van.json](example/van.json) has a policy for a car and a van, and three endorsements in the
order in which they were received. E1 raises the liability limit from 1 April, and E2 gives Bob the
van from 10 May. Then E3 reports that the van was sold on 15 March:

    {"id": "E3", "effective": "2026-03-15", "changes": [{"remove_vehicle": "van"}]}

Build the command in this folder:

    stet build src/backdate/main.stet -o tmp/backdate

Then give it the two files:

```console
$ tmp/backdate example/tables.json example/van.json
Timeline
  2026-01-01 until 2026-03-15: 240.00 for 73 days at a rate of 1200.00
    drivers:  ann (standard), bob (young)
    vehicles: car (sedan, ann), van (cargo, ann)
    limits:   liability 100/300
  2026-03-15 until 2026-04-01: 22.36 for 17 days at a rate of 480.00
    drivers:  ann (standard), bob (young)
    vehicles: car (sedan, ann)
    limits:   liability 100/300
  2026-04-01 until 2027-01-01: 452.05 for 275 days at a rate of 600.00
    drivers:  ann (standard), bob (young)
    vehicles: car (sedan, ann)
    limits:   liability 250/500

Premium
  original premium                                                  1200.00
  endorsement E1                                                     226.03
    2026-04-01 until 2027-01-01, rate 1200.00 to 1500.00   226.03
  endorsement E2                                                     349.15
    2026-05-10 until 2027-01-01, rate 1500.00 to 2040.00   349.15
  endorsement E3                                                   -1060.77
    2026-03-15 until 2026-04-01, rate 1200.00 to 480.00    -33.54
    2026-04-01 until 2026-05-10, rate 1500.00 to 600.00    -96.16
    2026-05-10 until 2027-01-01, rate 2040.00 to 600.00   -931.07
    E2 is set aside
  corrected price                                                    714.41

Conflicts
  E2, effective 2026-05-10: set aside, because vehicle van is not on the policy
```

The van is off the policy from 15 March, and the customer gets 1060.77 back. Bob can't take over a
van that was already sold, so E2 is set aside, and the command exits with 1 for that open conflict.

The underwriter settles it by withdrawing E2. [example/settled.json](example/settled.json) is the
same history with this decision after E3:

    {"id": "S1", "withdraws": "E2", "note": "van was sold"}

E2 wasn't in force, so withdrawing it costs nothing. The command now exits with 0, and what it
prints ends like this:

```console
$ tmp/backdate example/tables.json example/settled.json | tail -n 9
  decision S1                                                          0.00
  corrected price                                                    714.41

Decisions
  S1 withdraws E2: van was sold
    E2, effective 2026-05-10: set aside, because vehicle van is not on the policy

Conflicts
  none
```

## The command

    tmp/backdate [--json] TABLES HISTORY

The command prints its report as a statement for people, as above, or with `--json` as JSON. The
exit code is 0 with no open conflicts, 1 with some, 2 for bad input and 3 if the report couldn't be
written. If an endorsement or a decision is refused, the command says which and why, prints no
report and exits with 2.

The history has the original policy, and its endorsements **in the order they were received**. A
term, like every period, includes its start date and stops short of its end date. An endorsement has
a list of these changes:

| Change | Its value |
|-|-|
| `add_vehicle` | `{"id", "class", "driver"}` |
| `add_driver`, `reclassify_driver`, `reclassify_vehicle` | `{"id", "class"}` |
| `assign_driver` | `{"vehicle", "driver"}` |
| `add_coverage`, `set_limit` | `{"id", "limit"}`, with the coverage's id |
| `remove_vehicle`, `remove_driver`, `remove_coverage` | the id |

The changes apply in order, so reassign a driver's vehicles before you remove the driver.

An underwriter's decisions go among the endorsements, also in the order received:

    {"id": "S1", "withdraws": "E2", "note": "van was sold"}
    {"id": "E4", "replaces": "E3", "note": "wrong date", "effective": "2026-06-01", "changes": [...]}
    {"id": "S2", "accepts": "E1", "note": "checked"}

The report lists them under `decisions`, each with the conflicts that its endorsement had open just
before.

## The library

Add it to your project with `stet add DIR acme/backdate`, where DIR is this folder and `acme` is a
scope of your choice. [backdate.stet](backdate.stet) lists its types. A `Ledger` holds one policy
and all that has happened to it, and [src/ledger.stet](src/ledger.stet) has its calls, so start
there. The library reads no files and no clock.

```stet
import time { Date }
import acme/backdate { Endorsement, Ledger }

pub fn report_sale(edit book: Ledger) {  // from Ledger.new(tables, policy)
  march = Date { year: 2026, month: 3, day: 15 }
  sale = Endorsement { id: "E3", effective: march, changes: [:remove_vehicle("van")] }
  Console.print("adjustment: {book.endorse(sale).amount}")
  for stretch in book.timeline.stretches() {
    Console.print("{stretch.period.start}: {stretch.price}")
  }

  for conflict in book.conflicts() { Console.print("{conflict.endorsement}: {conflict.reason}") }
}
```

`book.conflicts()` has just the open conflicts. To settle them, call
`book.withdraw(id, endorsement, note)`, `book.replace(endorsement, replacement, note)` or
`book.accept(id, endorsement, note)`. Each returns one adjustment, under the decision's own id, and
is recorded in `book.decisions`. A withdrawn or replaced endorsement moves to `book.withdrawn`.

## The rules

[NOTES.md](NOTES.md) has the finer points that these leave out.

### Prices

A version's *rate* is its price for the whole term. Each coverage of each vehicle adds its base rate
× driver factor × limit factor, rounded to the cent. Each day costs its share of the rate in force,
and the total is rounded once. Half a cent goes up. A rate above 10,000,000,000.00, the *rate cap*,
is refused.

### Conflicts

An endorsement can have three kinds of conflict:

- It's **set aside** if it refers to something that isn't on the policy on its date, adds something
  that is, or removes a driver who still has a vehicle. The conflict's `left_off` has each vehicle,
  driver or coverage that it adds and that the policy lacks on its date. It also has each vehicle or
  driver that it removes and then adds again, since the one on the policy is still the old one.
- It **overwrites** a limit, class or driver if a backdated endorsement set that to something else.
  It stays in force.
- It refers to a **reused id** if a backdated endorsement removed that vehicle or driver, and the id
  was then added again. It stays in force. The input can't tell a new vehicle or driver from the
  same one put back after a mistaken removal, so both are flagged. A coverage is never a reused id,
  since the tables fix what its id means.

In JSON, the reason for a reused id looks like this:

    {"reused_id": {"item": {"vehicle": "van"}, "backdated": "E2", "added_by": "E4"}}

`added_by` is the last endorsement in force to add that id before the flagged one applies. So an
accepted reused id is open again while a different endorsement is the last to have added it.

### Decisions

- A **withdrawal** takes back any endorsement. Coverage and conflicts become as if it had never been
  received, so others may be set aside or restored.
- A **replacement** withdraws one endorsement and files a new one, received now, in a single step.
  If it keeps the date, it keeps the old one's place among that date's endorsements, even if that
  one was set aside, and so is backdated against the later ones. With another date, it goes last.
  The decision has the new one's id. Withdrawing that doesn't bring the old one back.
- An **acceptance** settles the conflicts that an endorsement in force has open now, for 0.00. It
  covers exactly those, with every detail of their reasons, even if they go away and return.

### Repeats

An endorsement that's sent again, with the same id and date and the same changes in the same order,
is a *repeat*. It's skipped, even if the first was set aside, withdrawn or replaced, and the report
and the exit code are as if it weren't there. `book.endorse` changes nothing, and returns an
adjustment of 0.00 under its id, which isn't recorded. So you can bill whatever comes back.

A different endorsement under a used id is refused, since skipping that would lose it. So is
anything that has a decision's id, even a replacement's.

### The limit on shared ids

**Give each new vehicle or driver a new id.** The input can't tell which of two vehicles or drivers
with one id an endorsement meant. So when an endorsement or a purchase is restored, set aside,
withdrawn or moved, a change can land on the other one, with no conflict.

For example, say that a swap of the van for another with the same id is set aside, and a later sale
of the van is then received. If the swap is restored, that sale removes the new van. It isn't
flagged, since being restored doesn't make an endorsement backdated.

## Speed

An endorsement reapplies the dates after its own. A withdrawal or a replacement reapplies the
earliest date that it touches, and those after. Each such date copies and rates the policy once,
however many endorsements it has, and each change then costs little. A date that removes drivers
looks through the fleet at most twice, and each removal, even one that's set aside, looks through
that driver's vehicles. Every decision also looks through the whole history for conflicts.

| History | Time |
|-|-|
| 1,000 vehicles and 2,000 endorsements, in date order | 0.6 s |
| The same, each up to a month late | 4 s |
| The same, in random order | about a minute |
| 2,000 purchases on one day, and then 500 withdrawals of any of them | 1 to 2 s |
| 5,000 drivers replaced in December, and then 100 changes for November | 0.5 s |

A busy date is slower if the policy could break the rate cap, had every vehicle and coverage the
tables' largest base rate and factors. It's then rated after each endorsement that applies.

## What's proved, and what's only tested

The compiler proves these for every history:

- Each day of the term has exactly one version, and it's the one that the endorsements give in date
  order, however late they were reported.
- No endorsement is silently dropped. Unless it's refused or an underwriter takes it back, it's
  either applied whole or listed as an open conflict.
- Overwrites and reused ids are flagged, and only an acceptance of that very conflict hides one.
- The original premium plus all adjustments equals the timeline's price, to the cent.
- A repeat or a refusal changes nothing.

Reading the files, the wording of what's printed, the order of the conflicts, which endorsements an
adjustment names, and speed are only tested. The proofs are about calls that return, and it isn't
proved that none panics. The rest of this section says exactly where each proof stops.

### Proved

The terms that the claims use are in the `*_terms.stet` files. Repeats have their own heading, and
the rules under the other headings don't apply to them.

**Coverage**
- A new ledger has the term, drivers, vehicles and coverages of the policy as issued, and no others.
- Each day of the term is in exactly one stretch. It has the version that comes of applying the
  endorsements that were neither refused nor withdrawn, in date order, however late they were
  received. Those with the same date apply in the order received, except that a replacement which
  keeps the date stands in the old one's place. Days before an endorsement keep their version when
  it's filed.
- An endorsement is applied whole if each of its changes makes sense, and otherwise not at all. Each
  change sets or removes what it names, and nothing else.
- Every vehicle's driver is on the policy.

**Conflicts**

These are about the endorsements that haven't been withdrawn, and a conflict that's "listed" is one
that is either open or accepted. The rules on overwrites and reused ids only protect an endorsement
from one that's backdated against it.
- An endorsement is listed as set aside just when it isn't applied, with a reason that is true of
  its first change that makes no sense. Of several, that's about its vehicle before its driver, and
  names a driver's first vehicle by id. Such a conflict is always open.
- An endorsement that refers to something since removed is set aside, unless that id is back on the
  policy by the time that the change applies.
- A set-aside endorsement's `left_off` has just the ids that it adds and the policy lacks on its
  date, and the vehicles and drivers that it removes and then adds again. Any other conflict's
  `left_off` is empty.
- An endorsement is listed as an overwrite if it replaces a backdated endorsement's limit, class or
  driver with a different one. Failing that, it's judged in the same way against the most recently
  received value of those set before it. Nothing else is an overwrite, not even a removal.
- An overwrite gives its field and both values, and each value is one that its endorsement really
  left on the policy.
- An endorsement in force is listed with each vehicle or driver that it refers to and that a
  backdated endorsement removed, even if that id has been added again. Changes that follow its own
  addition of the id don't count.
- No other reused id is listed, so a history received in date order has none, unless it has a
  replacement. Each names a backdated endorsement that removed it, and of several, the one that
  applies last. It also names the last endorsement in force to add the id before the flagged one.
- The report has the ledger's open conflicts and its decisions. The JSON that's printed means that
  report, and the statement ends with a line for each open conflict. What that line says is only
  tested.
- Once it has read its files and accepted their contents, the command exits with 3 if it couldn't
  write the report, or else with 1 if there is an open conflict, and 0 if there's none.

**Decisions**
- A conflict is open unless an acceptance recorded that very conflict. An acceptance closes just the
  open conflicts of its endorsement, changes no coverage and costs nothing.
- A reused id is open unless it was accepted with the `added_by` that it has now.
- Every endorsement that wasn't refused stays on file. It's withdrawn only by a decision that names
  it, and then never applies again.
- Coverage, price and conflicts are worked out from just the endorsements that haven't been
  withdrawn. They keep their places and their order of receipt, and a replacement counts as received
  when it's made.
- Replacing an endorsement with the same date and changes alters no day's coverage, and costs 0.00.
- Each decision is recorded once, with its note and just the conflicts that its endorsement had
  open.

**Repeats**
- Once an endorsement has been filed, other than as a replacement, sending it again is always a
  repeat, whatever has been filed or decided since. Nothing else is a repeat.
- A repeat isn't refused, and leaves the ledger exactly as it was. Its adjustment is 0.00, under its
  id, with no lines and nothing set aside or restored.
- So an endorsement is billed once. Nothing that's sent under a used id is billed, brings back one
  that was withdrawn or replaced, or changes the order received.
- If `endorse` doesn't refuse an endorsement, that very one is on file, with its date and changes.
- If the command accepts a history, it has filed each of its endorsements once, and no others. That
  it makes the decisions in order, and prints the same report without the repeats, is only tested.

**Money**
- Each day is charged at the rate that the tables give its version, as described under Prices. The
  original premium is the rate of the policy as issued.
- Each endorsement or decision adds one adjustment, under its own id, and changes no earlier one.
- The original premium plus all adjustments equals the price worked out day by day, and so does the
  sum of the stretches' prices, both in the ledger and in its report.
- An adjustment's lines cover just the days whose rate changed, once each, with their old and new
  rates. None charges for a rate that fell, or refunds one that rose.
- A stretch's price, or a line of an adjustment, is less than a cent from its exact share.

**Refusals**
- An endorsement, or a replacement, is refused if its id has been used, its date is outside the
  term, or it names something that the tables lack.
- A decision is refused if its id has been used, its note is empty, or it names no endorsement that
  has been received and not withdrawn. So is accepting one that is set aside or has no open
  conflict.
- The ledger refuses no other endorsement or decision, unless applying or reapplying an endorsement
  gives a rate above 10,000,000,000.00, or two factors whose product is above about 92 billion.
- A refused endorsement or decision changes nothing.

### Only tested

- **A separate day-by-day model** is compared with the ledger on generated histories, with and
  without decisions and repeats. That tests which endorsements an adjustment names as set aside or
  restored, where stretches start, and each conflict's wording. It also tests the order of the
  conflicts and of `left_off`, and that neither lists anything twice.
- **Thousands of small policies** test that an original policy which makes sense is accepted.
- **Examples** test reading the arguments and the files, refusing a decision that mixes the forms,
  passing what was read to the ledger, and which reason a refusal gives.
- **The built program** is run with 100 vehicles and 500 endorsements. The statement's Timeline,
  Premium and Decisions sections have to say what the JSON does, with each list in order of id. A
  history with decisions has to give the same stretches and conflicts, apart from accepted ones, as
  one without the withdrawn endorsements, and the same report with repeats as without. Corrections
  that keep their dates have to give the stretches of a history with those in place. It's also run
  with a closed pipe and a full disk, and on the example above.
- **Timing** the built program tests that decisions on a busy date, and changes beneath a large
  endorsement, take at most a few times as long as a plainer history does, for each kind of change.
- **Another project** adds the library, names each of its types, runs the sample above and withdraws
  an endorsement.

### Checked at run time

It isn't proved that a call returns. Some arithmetic, indexes and preconditions are checked as the
program runs, and it would panic if one failed. It also checks that some endorsement added each
reused id again. A period's dates, and the range of each rate and factor, are checked as the command
reads them. In your own code, building one that's invalid panics.

## Working on it

| Where | What's there |
|-|-|
| src/ledger.stet and src/ledger/ | The public calls, and the steps that they take |
| src/policy.stet and src/policy/ | Versions and changes, and how changes are checked quickly |
| src/conflicts.stet and src/conflicts/ | The three kinds of conflict |
| src/rating.stet and src/timeline.stet | Rates, stretches and prices |
| src/backdate/ | The command |
| `*_terms.stet` and the proofs/ beside them | The terms that claims use, and the lemmas |
| src/tests/ | A file of tests for each rule, the model, and the helpers that tests share |
| test/ | Scripts that run the built program |

A change has to pass `stet prove --thorough`, and then `stet test --thorough --scripts`.
