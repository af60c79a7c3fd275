# Notes

## Open questions
SPEC.md is a brief, so these were decided without the owner.

- **Is a later endorsement that overwrites a backdated one a conflict?** Say that a limit is raised
  from March, and an endorsement that was already on file sets it to something else from May. Here
  both apply, each from its own date, and May's is flagged, since it was written without knowing of
  March's.
- **Does the rest of an endorsement apply when one of its changes can't?** Here none of it does, as
  half of a vehicle swap is something that nobody asked for. That can take away cover which the
  other half gave, until an underwriter issues that half again.
- **How is a conflict settled?** Here the underwriter issues a further endorsement. Nothing
  withdraws one or marks it as settled, so a conflict is listed for as long as its cause is there.
- **What do rating tables look like?** Here a premium is a base rate times a driver factor times a
  limit factor, and one set of tables holds for the whole term. Base rates are for the whole term,
  however long it is. There are no fees, taxes or minimum premiums.
- **Should a premium that is too large be refused, if a late report would have brought it down?**
  Here the cap is judged on what's known when an endorsement arrives. So a purchase can be refused
  because an earlier sale hasn't been reported yet, and has to be sent again afterward. Rule 4 is
  about the endorsements that were accepted.

## Rules that must always hold
1. Every day of the term has exactly one version of the policy.
2. No endorsement is silently dropped. One that refers to something since removed is flagged as a
   conflict.
3. The original premium plus all adjustments equals the corrected timeline's price, to the cent.
4. Reporting a change late gives the same coverage and price as reporting it on time, and leaves the
   days before it alone.
5. An endorsement applies whole or not at all, and never leaves a vehicle with a driver who isn't on
   the policy.
6. An endorsement that is refused changes nothing.

## Other rules
- Endorsements with the same date apply in the order received, and so do the changes within one. So
  reassign a driver's vehicles before removing the driver.
- An endorsement that makes no sense as it arrives is a conflict too, and its adjustment is zero.
- One that was set aside comes back into force, and is billed, if a further backdated endorsement
  makes sense of it. That adjustment names it as restored.
- An overwrite is judged against the value that it replaces. If that's no conflict, it's judged
  against the most recently received value among the endorsements in force before it. Adding
  something counts as setting its values. Removing it doesn't, and nor does setting a value that the
  same endorsement goes on to remove.
- An endorsement is refused, and not kept as a conflict, if its date is outside the term, its id has
  been used, or it names a class, coverage or limit that the tables lack. The command then prints no
  report.
- A vehicle class needs a base rate for every coverage in the tables.
- Limits are for the whole policy. A driver with no vehicle costs nothing, and so does a policy with
  no vehicle or no coverage.
- Each date on which an endorsement applies starts a stretch, even if the version is the same.
- A stretch's price, or a line of an adjustment, can be a cent away from its own share, so that they
  add up. A correction can therefore move a cent between later stretches.
- Amounts have at most two decimal places and factors four, and neither is negative. A rate above
  10,000,000,000.00 is refused, which keeps exact prices inside 64 bits for any term. So is a
  driver factor and a limit factor whose product is above about 92,000,000,000.
- Ids, classes and limits are compared exactly. An id that's removed and added again is taken to be
  the same thing.
