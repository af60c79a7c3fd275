# Reviews

## 2027-01-06, at 6ef2481

One bug, of speed. I found no wrong price, lost endorsement or crash of the command. The cases use
the example's tables and original policy, and are in the order received. Dates are in 2026.

### Bug: withdrawing or replacing is very slow on a date that many endorsements share

**Input.** A fleet joins on one day. E1 to E2000, all effective 1 June, each add one vehicle, t1 to
t2000, of class cargo with driver ann. L, 1 July, sets liability to 250/500. Then the last 500
purchases, from E2000 down to E1501, are put right in one of these ways:

| How they're put right | The whole run |
|-|-|
| Not at all | 0.2 s |
| 500 endorsements, backdated to 1 June, each sell one | 0.4 s |
| 500 decisions each withdraw one | **81 s** |
| 500 endorsements, backdated to 1 June, each make one a sedan | 0.5 s |
| 500 decisions each replace one with the purchase of a sedan on 1 June | **101 s** |

With 100 in place of 500, the endorsements take 0.2 s, and the decisions 20 s and 22 s.

**The right answer** is a second or two. README.md says that "a withdrawal or a replacement costs
about as much as an endorsement backdated to the earliest date that it touches", plus a look through
the history for conflicts. Here the run takes 200 times as long, and that look is quick: 1,000
acceptances on a history of 1,001 endorsements take 1.8 s. Nor is this the slowness out of date
order that the owner has accepted, since the 2,001 endorsements are in date order.

### For the owner to decide

Each of these follows README.md or NOTES.md, but could hurt a user. *Sell* removes vehicle van, and
*buy* adds a vehicle with that id, of class cargo with driver ann.

1. **A sale that's restored can remove a new van, with no conflict.** E1, 15 March: sell. E2,
   1 September: sell, which is set aside and flagged. E3, 1 April: buy. E2 is restored, and the new
   van is uninsured for 122 days. The conflict goes away with no decision, and the exit code is 0.
   The only sign is "E2 is restored" under Premium. With E2 received before E1, it's flagged as a
   reused id. Should it be here too, since no new van was on file when E2 was written?
2. **So can a sale that's in force, when a swap is restored beneath it.** E1, 15 March: sell, and
   add a sedan "van" with driver cy, which is set aside as cy isn't on the policy. E2, 1 September:
   sell, which removes the old van. E3, 1 February: add cy. E1 is restored, E2 now removes the new
   van, and the exit code is 0. An overwrite by way of a restored endorsement isn't flagged either.
   Should an endorsement count as backdated from when it comes into force?
3. **`left_off` misses a new vehicle that has the old one's id.** After just E1 of case 2, the sedan
   is uninsured, but the conflict's `left_off` is empty.
4. **Some resends still stop the run,** with exit code 2 and no report: a replacement sent twice, an
   endorsement with its changes in another order, and a different one under a used id. The ticket on
   repeats says to refuse the first, but to skip the other two. That's NOTES.md's open question.
5. **A replacement can undo a later correction of its date.** E1, 15 March: set liability to
   250/500, and add a truck. E2, 15 March: set it to 500/1000. E3 replaces E1, changing just the
   truck's class. The limit is back at 250/500, with no conflict.
6. **A removal is never an overwrite.** E1, 1 August: remove liability. E2, 15 March: raise it to
   500/1000. The coverage still ends in August, with no conflict.

### What I tried
- 2,500 random histories with withdrawals, replacements, acceptances and repeats, on terms of 1 to
  366 days with many ties, against a separate model. Each day's version and rate, each adjustment,
  and what was set aside or restored all agreed. The report was the same without the repeats, and so
  were the timeline and conflicts without what was withdrawn, apart from accepted ones.
- About 35 histories by hand, where swaps, restorations, ties and decisions meet.
- Doubled keys and files, files cut short, bad UTF-8, ids with control characters, odd dates and
  numbers, pipes as input, closed and full output, and a term of 10,000 years at the rate cap.
- The library from another project: repeats, a refused replacement, a copied ledger and its JSON.
- Speed. With 1,000 vehicles, 2,000 endorsements take 0.4 s in date order and 7 s up to a month
  late, as README.md says. With 10,000 vehicles, they take 4 s and 1.1 GB in date order.
