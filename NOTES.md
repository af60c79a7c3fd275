# Notes

## Open questions
SPEC.md is a brief, so these were decided without the owner.

- **Is a later endorsement that overwrites a backdated one a conflict?** Say that a limit is raised
  from March, and an endorsement that was already on file sets it to something else from May. Here
  both apply, each from its own date, and May's is flagged, since it was written without knowing of
  March's.
- **Does the rest of an endorsement apply when one of its changes can't?** Here none of it does, as
  half of a vehicle swap is something that nobody asked for. That can take away cover which the
  other half gave, until an underwriter issues that half again.
- **How is a conflict settled?** Here the underwriter issues a further endorsement. Nothing
  withdraws one or marks it as settled, so a conflict is listed for as long as its cause is there.
  Even if May's limit is put right from its first day, May's stays listed and the command goes on
  exiting with 1. The alternative is a change that withdraws or confirms an endorsement.
- **Can two endorsements with the same date clash?** Here the one received later is taken as a
  correction. If both set a limit, it wins, with no conflict, even if it's an older request that
  was held up. Telling those apart would need the time at which each was written.
- **What do rating tables look like?** Here a premium is a base rate times a driver factor times a
  limit factor, and one set of tables holds for the whole term. Base rates are for the whole term,
  however long it is. There are no fees, taxes or minimum premiums. A vehicle class needs a base
  rate for every coverage in the tables, even one that the policy doesn't have, so a class that
  can't have a coverage needs a rate of zero for it.
- **Should a premium that is too large be refused, if a late report would have brought it down?**
  Here the cap is judged on what's known when an endorsement arrives. So a purchase can be refused
  because an earlier sale hasn't been reported yet, and has to be sent again afterward. Rule 4 is
  about the endorsements that were accepted.
- **Will a large fleet's history be loaded out of date order?** The time then grows with the number
  of vehicles times the square of the number of endorsements. README.md has figures. Making that
  fast would need versions that share their data, and rates that are updated a vehicle at a time.

## Rules that must always hold
1. Every day of the term has exactly one version of the policy.
2. No endorsement is silently dropped. One that refers to something since removed is flagged as a
   conflict.
3. The original premium plus all adjustments equals the corrected timeline's price, to the cent.
4. Reporting a change late gives the same coverage and price as reporting it on time, after any
   others of its date that are on file, and leaves the days before it alone.
5. An endorsement applies whole or not at all, and never leaves a vehicle with a driver who isn't on
   the policy.
6. An endorsement that is refused changes nothing.
7. No endorsement is applied without a conflict to a vehicle or driver that a backdated endorsement
   removed, even if that id has been added again.
8. Each conflict over a reused id names a removal that's really in force. A history received in date
   order has none.

## Other rules
- Endorsements with the same date apply in the order received, and so do the changes within one. So
  reassign a driver's vehicles before removing the driver.
- An endorsement that makes no sense as it arrives is a conflict too, and its adjustment is zero.
- One that was set aside comes back into force, and is billed, if a further backdated endorsement
  makes sense of it. That adjustment names it as restored.
- An overwrite is judged against the value that it replaces. If that's no conflict, it's judged
  against the most recently received value among the endorsements in force before it. Adding
  something counts as setting its values. Removing it doesn't, and nor does setting a value that the
  same endorsement goes on to remove.
- For a reused id, an endorsement refers to a vehicle or driver that it removes, reclassifies or
  names in an assignment, and to the driver of a vehicle that it adds. A change doesn't refer to an
  id that an earlier change of the same endorsement added.
- Any removal by a backdated endorsement counts, even of an id that it added itself. It doesn't
  matter which endorsement added the id again, or with what values.
- A reused id is listed once for each endorsement in force that refers to it, and names the
  backdated removal that applies last. An endorsement that's set aside has no other conflict.
- Conflicts are in the order in which their endorsements apply. Within one, reused ids come before
  overwrites, in the order in which it first refers to them, with an assignment's vehicle before its
  driver.
- An endorsement is refused, and not kept as a conflict, if its date is outside the term, its id has
  been used, or it names a class, coverage or limit that the tables lack. The command then prints no
  report.
- Limits are for the whole policy. A driver with no vehicle costs nothing, and so does a policy with
  no vehicle or no coverage.
- Each date on which an endorsement applies starts a stretch, even if the version is the same.
- A stretch's price, or a line of an adjustment, can be a cent away from its own share, so that they
  add up. A correction can therefore move a cent between later stretches.
- Amounts have at most two decimal places and factors four, and neither is negative. A rate above
  10,000,000,000.00 is refused, which keeps exact prices inside 64 bits for any term. So is a
  driver factor and a limit factor whose product is above about 92,000,000,000.
- Ids, classes and limits are compared exactly.
