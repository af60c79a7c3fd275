# Notes

## Open questions
None.

## Rules that must always hold
1. Every day of the term has exactly one version of the policy.
2. No endorsement is silently dropped. One that refers to something since removed is flagged as a
   conflict. Only an underwriter's decision withdraws one, and it then stays on file.
3. An adjustment, once made, never changes. The original premium plus all adjustments equals the
   corrected timeline's price, to the cent.
4. Coverage and price come from the endorsements that weren't refused, withdrawn or replaced, in
   date order, however late they were reported. Those of one date apply in the order received,
   except that a replacement which keeps the date stands in the old one's place. So an endorsement
   leaves the days before it alone, and replacing one with the same date and changes alters no
   coverage and costs 0.00. Conflicts, open or accepted, come from those same endorsements, judged
   by when each was really received.
5. An endorsement applies whole or not at all, and never leaves a vehicle with a driver who isn't on
   the policy.
6. An endorsement or a decision that is refused changes nothing.
7. No conflict is hidden unless an underwriter accepted that very conflict.
8. An endorsement that's applied to a vehicle or driver that a backdated endorsement removed has a
   conflict, even though that id has been added again. The conflict names a removal that's really in
   force, so a history received in date order has none, unless it has a replacement. Once accepted,
   it's open again while a different endorsement is the last to have added that id.
9. However often an endorsement is sent, it's billed once, keeps its place in the order received,
   and isn't brought back if it was withdrawn or replaced.

## Other rules
These are the rules that neither SPEC.md nor README.md gives.

### Endorsements
- An endorsement that makes no sense as it arrives is a conflict too, and its adjustment is zero.
- An adjustment names each endorsement that it sets aside or restores.
- A refused endorsement isn't on file, so it's judged afresh if it's sent again.
- Ids, classes and limits are compared exactly.

### Conflicts
- Of two values with the same date, the one received later is a correction, and no conflict, unless
  it's in a replacement that applies first.
- For an overwrite, adding something counts as setting its values. A value doesn't count if the same
  endorsement goes on to remove it.
- For a reused id, an endorsement refers to a vehicle or driver that it removes, reclassifies or
  names in an assignment, and to the driver of a vehicle that it adds.
- A reused id is a conflict whichever endorsement added it again, and with whatever values. One that
  adds an id and then removes it counts as removing it.
- An endorsement that's set aside has no other conflict.
- Conflicts are in the order in which their endorsements apply. Within one, reused ids come before
  overwrites, each once, in the order in which it first refers to them, with an assignment's vehicle
  before its driver.
- `left_off` is judged once all of that date's endorsements have applied. It has each item once, in
  the order first added. It lists something new that the endorsement adds and then removes, such as
  a loan.

### Decisions
- A note of only spaces isn't empty. An ordinary endorsement can't have a note.
- A withdrawn or replaced endorsement's id stays used. A decision can't be decided on, so an
  acceptance can't be taken back, though the endorsement can still be withdrawn or replaced.
- A replacement is received now, so nothing received before it counts as backdated against it, and
  it doesn't inherit the old endorsement's conflicts. Even one that changes nothing can get a later
  endorsement flagged, or reopen a conflict that was accepted under the old one's id.
- A decision's adjustment never names the withdrawn endorsement as set aside or restored. It names a
  replacement that makes no sense as set aside.
- A decision's list of conflicts is a record of that moment, and never changes.

### Prices
- One set of tables holds for the whole term, and base rates are for the whole term, however long it
  is. There are no fees, taxes or minimum premiums.
- A vehicle class needs a base rate for every coverage in the tables, even one that the policy
  doesn't have. A class that can't have a coverage needs a rate of zero for it.
- Limits are for the whole policy. A driver with no vehicle costs nothing, and so does a policy with
  no vehicle or no coverage.
- Each date on which an endorsement applies starts a stretch, even if the version is the same.
- Stretches, and the lines of an adjustment, are rounded so that they add up. A correction can
  therefore move a cent between later stretches.
- Amounts have at most two decimal places and factors four, and neither is negative.
- The rate cap is judged on what's known when an endorsement arrives. So a purchase can be refused
  because an earlier sale hasn't been reported yet, and has to be sent again afterward.
- A decision is refused if any endorsement that it reapplies would break the rate cap, even if
  another of the same date brings the rate down again. A replacement is judged whole, so the
  withdrawal alone needn't be under the cap.
