# Notes

## Open questions
None.

## Rules that must always hold
1. Every day of the term has exactly one version of the policy.
2. No endorsement is silently dropped. One that refers to something since removed is flagged as a
   conflict. Only an underwriter's decision withdraws one, and it then stays on file.
3. An adjustment, once made, never changes. The original premium plus all adjustments equals the
   corrected timeline's price, to the cent.
4. Reporting a change late gives the same coverage and price as reporting it on time, after any
   others of its date that are on file, and leaves the days before it alone.
5. An endorsement applies whole or not at all, and never leaves a vehicle with a driver who isn't on
   the policy.
6. An endorsement or a decision that is refused changes nothing.
7. No endorsement is applied without a conflict, open or accepted, to a vehicle or driver that a
   backdated endorsement removed, even if that id has been added again.
8. Each conflict over a reused id names a removal that's really in force. A history received in date
   order has none, unless it has a replacement.
9. No conflict is hidden unless an underwriter accepted that very conflict.
10. Coverage and price are those of the same history without the withdrawn and replaced
    endorsements, with each replacement that kept its date standing in the old one's place.
    Conflicts (open or accepted) come from those same endorsements, judged by when each was really
    received.
11. An endorsement is billed once, however often it's sent.
12. Sending an endorsement again never brings back one that was withdrawn or replaced, and never
    changes its place in the order received.
13. Replacing an endorsement with the same date and changes alters no day's coverage, and costs
    0.00.
14. An accepted reused id is open again while a different endorsement is the last to have added that
    id.

## Other rules
- Endorsements with the same date apply in the order received, apart from replacements that keep
  their places. The changes within one apply in order too, so reassign a driver's vehicles before
  removing the driver.
- Of two values with the same date, the one received later is a correction, and no conflict, unless
  it's in a replacement that applies first.
- An endorsement that makes no sense as it arrives is a conflict too, and its adjustment is zero.
- One that was set aside comes back into force, and is billed, if a further backdated endorsement
  makes sense of it. That adjustment names it as restored.
- An overwrite is judged against the value that it replaces. If that's no conflict, it's judged
  against the most recently received value among the endorsements in force before it. Adding
  something counts as setting its values. Removing it doesn't, and nor does setting a value that the
  same endorsement goes on to remove.
- For a reused id, an endorsement refers to a vehicle or driver that it removes, reclassifies or
  names in an assignment, and to the driver of a vehicle that it adds. A change doesn't refer to an
  id that an earlier change of the same endorsement added.
- A reused id is a conflict whichever endorsement added it again, and with whatever values. One that
  adds an id and then removes it counts as removing it.
- A reused id is listed once for each endorsement in force that refers to it, and names the
  backdated removal that applies last. An endorsement that's set aside has no other conflict.
- Conflicts are in the order in which their endorsements apply. Within one, reused ids come before
  overwrites, in the order in which it first refers to them, with an assignment's vehicle before its
  driver.
- A repeat has the id, the date and the changes, in the same order, of an endorsement on file,
  whether that's in force, set aside, withdrawn or replaced. It's skipped, and doesn't count as
  received. The library returns an adjustment of 0.00 for it, which isn't recorded.
- A decision is never a repeat, and nor is an endorsement that has a replacement's id.
- An endorsement is refused, and not kept as a conflict, if its date is outside the term, its id has
  been used by a different endorsement or by a decision, or it names a class, coverage or limit that
  the tables lack. The command then prints no report. It isn't on file, so it's judged afresh if
  it's sent again.
- A withdrawn or replaced endorsement's id stays used. A decision can't be decided on, so an
  acceptance can't be taken back, though the endorsement can still be withdrawn or replaced.
- A replacement is received now, so nothing received before it counts as backdated against it, and
  it doesn't inherit the old endorsement's conflicts. Even one that changes nothing can get a later
  endorsement flagged, or reopen a conflict that was accepted under the old one's id.
- A decision's adjustment never names the withdrawn endorsement as set aside or restored. It names a
  replacement that makes no sense as set aside.
- A decision's list of conflicts is a record of that moment, and never changes.
- `left_off` is judged against the version in force on the endorsement's date, once all of that
  date's endorsements have applied. It has each item once, in the order first added. It lists
  something new that the endorsement adds and then removes, such as a loan.
- A note of only spaces isn't empty. An ordinary endorsement can't have a note.
- One set of tables holds for the whole term, and base rates are for the whole term, however long it
  is. There are no fees, taxes or minimum premiums.
- A vehicle class needs a base rate for every coverage in the tables, even one that the policy
  doesn't have. A class that can't have a coverage needs a rate of zero for it.
- Limits are for the whole policy. A driver with no vehicle costs nothing, and so does a policy with
  no vehicle or no coverage.
- Each date on which an endorsement applies starts a stretch, even if the version is the same.
- A stretch's price, or a line of an adjustment, can be a cent away from its own share, so that they
  add up. A correction can therefore move a cent between later stretches.
- Amounts have at most two decimal places and factors four, and neither is negative. A rate above
  10,000,000,000.00 is refused, which keeps exact prices inside 64 bits for any term. So is a
  driver factor and a limit factor whose product is above about 92,000,000,000.
- The rate cap is judged on what's known when an endorsement arrives. So a purchase can be refused
  because an earlier sale hasn't been reported yet, and has to be sent again afterward. Rule 4 is
  about the endorsements that weren't refused.
- A decision is refused if any endorsement that it reapplies would break the rate cap, even if
  another of the same date brings the rate down again. A replacement is judged whole, so the
  withdrawal alone needn't be under the cap.
- Ids, classes and limits are compared exactly.
- A history that's out of date order may take as long as README.md says under Speed.
