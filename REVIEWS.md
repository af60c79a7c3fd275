# Reviews

## 2027-01-06, at 6ef2481

One bug, of speed. I found no wrong price, lost endorsement or crash of the command. The cases use
the example's tables and original policy, and are in the order received. Dates are in 2026.

### Bug: withdrawing or replacing is very slow on a date that many endorsements share

**Input.** A fleet joins on one day. E1 to E2000, all effective 1 June, each add one vehicle, t1 to
t2000, of class cargo with driver ann. L, 1 July, sets liability to 250/500. Then the last 500
purchases, from E2000 down to E1501, are put right in one of these ways:

| How they're put right | The whole run |
|-|-|
| Not at all | 0.2 s |
| 500 endorsements, backdated to 1 June, each sell one | 0.4 s |
| 500 decisions each withdraw one | **81 s** |
| 500 endorsements, backdated to 1 June, each make one a sedan | 0.5 s |
| 500 decisions each replace one with the purchase of a sedan on 1 June | **101 s** |

With 100 in place of 500, the endorsements take 0.2 s, and the decisions 20 s and 22 s.

**The right answer** is a second or two. README.md says that "a withdrawal or a replacement costs
about as much as an endorsement backdated to the earliest date that it touches", plus a look through
the history for conflicts. Here the run takes 200 times as long, and that look is quick: 1,000
acceptances on a history of 1,001 endorsements take 1.8 s. Nor is this the slowness out of date
order that the owner has accepted, since the 2,001 endorsements are in date order.

### For the owner to decide

Each of these follows README.md or NOTES.md, but could hurt a user. *Sell* removes vehicle van, and
*buy* adds a vehicle with that id, of class cargo with driver ann.

1. **A sale that's restored can remove a new van, with no conflict.** E1, 15 March: sell. E2,
   1 September: sell, which is set aside and flagged. E3, 1 April: buy. E2 is restored, and the new
   van is uninsured for 122 days. The conflict goes away with no decision, and the exit code is 0.
   The only sign is "E2 is restored" under Premium. With E2 received before E1, it's flagged as a
   reused id. Should it be here too, since no new van was on file when E2 was written?
2. **So can a sale that's in force, when a swap is restored beneath it.** E1, 15 March: sell, and
   add a sedan "van" with driver cy, which is set aside as cy isn't on the policy. E2, 1 September:
   sell, which removes the old van. E3, 1 February: add cy. E1 is restored, E2 now removes the new
   van, and the exit code is 0. An overwrite by way of a restored endorsement isn't flagged either.
   Should an endorsement count as backdated from when it comes into force?
3. **`left_off` misses a new vehicle that has the old one's id.** After just E1 of case 2, the sedan
   is uninsured, but the conflict's `left_off` is empty.
4. **Some resends still stop the run,** with exit code 2 and no report: a replacement sent twice, an
   endorsement with its changes in another order, and a different one under a used id. The ticket on
   repeats says to refuse the first, but to skip the other two. That's NOTES.md's open question.
5. **A replacement can undo a later correction of its date.** E1, 15 March: set liability to
   250/500, and add a truck. E2, 15 March: set it to 500/1000. E3 replaces E1, changing just the
   truck's class. The limit is back at 250/500, with no conflict.
6. **A removal is never an overwrite.** E1, 1 August: remove liability. E2, 15 March: raise it to
   500/1000. The coverage still ends in August, with no conflict.

### What I tried
- 2,500 random histories with withdrawals, replacements, acceptances and repeats, on terms of 1 to
  366 days with many ties, against a separate model. Each day's version and rate, each adjustment,
  and what was set aside or restored all agreed. The report was the same without the repeats, and so
  were the timeline and conflicts without what was withdrawn, apart from accepted ones.
- About 35 histories by hand, where swaps, restorations, ties and decisions meet.
- Doubled keys and files, files cut short, bad UTF-8, ids with control characters, odd dates and
  numbers, pipes as input, closed and full output, and a term of 10,000 years at the rate cap.
- The library from another project: repeats, a refused replacement, a copied ledger and its JSON.
- Speed. With 1,000 vehicles, 2,000 endorsements take 0.4 s in date order and 7 s up to a month
  late, as README.md says. With 10,000 vehicles, they take 4 s and 1.1 GB in date order.

## 2027-01-06, at 0291aa8

A second look, where the review above didn't go. One more bug, also of speed, and no wrong price,
lost endorsement or crash. No code has changed since that review, so its bug is still open. The
cases use the example's tables, and are in the order received. Dates are in 2026.

### Bug: an endorsement that removes many drivers makes each one beneath it very slow

**Input.** The policy is the example's, but its vehicles are v1 to vN, of class cargo, and each has
its own standard driver, d1 to dN. X, 1 December, hands the fleet to new drivers: for each vehicle
in turn it adds a standard driver and assigns them, and then it removes d1 to dN. After X come M
endorsements, effective 15 November, each of which makes one vehicle a sedan.

| N | M | The whole run | If X makes d1 to dN young, and doesn't remove them |
|-|-|-|-|
| 1,000 | 1,000 | **47 s** | 0.9 s |
| 5,000 | 100 | **121 s** | 0.5 s |

Both forms of X have as many changes, and give the same price. Selling half the fleet and removing
those drivers is slow too. With N = 5,000, and 200 endorsements beneath it that are spread over the
year, it takes 60 s, against 0.9 s if the drivers stay.

**The right answer** is about a second. README.md says that "each endorsement that is reapplied
copies and rates the policy once", and allows eight seconds for 1,000 vehicles and 2,000
endorsements that are up to a month late. Here only X is ever reapplied, so this isn't the slowness
out of date order that the owner has accepted.

### For the owner to decide

Each of these follows README.md or NOTES.md, but could hurt a user. They use the example's original
policy. *Sell* and *buy* are as above.

1. **An acceptance also covers a vehicle that the underwriter never saw.** E1, 10 May: sell. E2,
   15 March: sell. E3, 15 March: buy, which puts the same van back. S1 rightly accepts E1's reused
   id. Then E4 replaces E3 with: 1 April, add a sedan "van". E1 now removes that sedan, which is
   uninsured for 236 days, and the exit code is 0. The conflict names the removal but not the
   purchase, so it counts as the one accepted. Should it open again?
2. **A sale can land on another vehicle when its own purchase is set aside.** E1, 1 June: add a
   sedan "t". E2, 15 June: remove t. E3, 1 March: add a cargo "t". E1 is set aside as a duplicate,
   but E2 isn't flagged, and removes E3's vehicle, which is uninsured for 200 days. If E4 settles
   the conflict by replacing E1 with the same sedan as "u", the exit code is 0, with the wrong one
   of the two still on the policy.
3. **Correcting or withdrawing a swap moves later changes to the old van.** E1, 15 March: sell, and
   add a sedan "van". E2, 1 April: assign bob to the van. E3 replaces E1 with the same swap on
   1 May. Bob now drives the old van for a month, and never the new one. Likewise, if E2 is a sale
   and E1 is withdrawn, E2 removes the old van. Neither has a conflict.
4. **Correcting one detail can take a vehicle off the policy.** E1, 1 June: add driver cy. E2,
   1 June: add a truck with driver cy. E3 replaces E1, changing just cy's class. It applies after
   E2, so the truck is left off and 422.14 is refunded. That's flagged, but as "driver cy is not on
   the policy", while the timeline has cy on that date. Should a replacement that keeps its date
   keep its place? That would settle case 5 above too.
5. **A replacement clears conflicts over changes that it only copies.** E1, 10 May: sell, and add a
   truck. E2, 15 March: sell, and buy. E1 is flagged for the reused id. E3 replaces E1, changing
   just the truck's class. The sale still removes the new van, and the exit code is 0. The conflict
   is then only in E3's record under Decisions. An overwrite goes the same way.

### What I tried
- About 60 odd inputs: two changes in one object, lists for objects, stray and escaped names, empty
  ids, numbers with exponents or in quotes, a byte-order mark, UTF-16, deep nesting, a history
  inside another, and the report as input. Each was read rightly or refused with exit code 2.
- Wide, joined and right-to-left text in ids and notes. None forged a line of the statement.
- A reader and a writer that stall for a minute, a non-blocking pipe, a limit on file size, signals
  during output, a link, and wrong arguments. No report was cut short without exit code 3.
- About 20 histories by hand, mostly with a decision followed by a further change to the same id.
- The library from another project, in a leap year: `version_on` at each edge of the term,
  `repricings` both ways, rating a version directly, and stretches kept across later changes.
- Size. 100,000 vehicles take 0.6 s. 10,000 vehicles with a change every day give 618 MB of JSON in
  4 s and 1.9 GB. 20,000 swaps of one id take 3 s, or 5 s if each is sent twice. Accepting 3,000
  conflicts one by one takes 18 s.
