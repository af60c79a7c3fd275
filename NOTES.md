# Notes

## Open questions
SPEC.md is a brief, so these were decided without the owner.

- **Is a later endorsement that overwrites a backdated one a conflict?** Say that a limit is raised
  from March, and an endorsement that was already on file sets it to something else from May. Here
  both apply, each from its own date, and May's is flagged, since it was written without knowing of
  March's.
- **Does the rest of an endorsement apply when one of its changes can't?** Here none of it does, as
  half of a vehicle swap is something that nobody asked for. That can take away cover which the
  other half gave, until an underwriter issues that half again.
- **How is a conflict settled?** Here the underwriter issues a further endorsement. Nothing withdraws
  one or marks it as settled, so a conflict is listed for as long as its cause is there.
- **What do rating tables look like?** Here a premium is a base rate times a driver factor times a
  limit factor, and one set of tables holds for the whole term. Base rates are for the whole term,
  however long it is. There are no fees, taxes or minimum premiums.

## Rules that must always hold
1. Every day of the term has exactly one version of the policy.
2. No endorsement is silently dropped. One that refers to something since removed is flagged as a
   conflict.
3. The original premium plus all adjustments equals the corrected timeline's price, to the cent.
4. Reporting a change late gives the same coverage and price as reporting it on time, and leaves the
   days before it alone.
5. An endorsement applies whole or not at all, and never leaves a vehicle with a driver who isn't on
   the policy.
6. An endorsement that is refused changes nothing.
