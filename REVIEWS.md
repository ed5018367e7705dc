# Reviews

## 2027-01-08, of 087b1d1

One bug, which is in the time that a trace takes. No list, status or notice differed from what the rules give.

### Bug: a yard that holds cattle overnight makes a trace take minutes, or never finish

**Input.** Register a saleyard, Depot, and a property, Feedlot. For each of 730 days from 2025-01-01, take 200 new tags (`D0N0` to `D0N199` on day 0, and so on), and make three reports:
- Depot: `arrived` that day at 08:00.
- Depot: `left` the next day at 10:00, so each mob meets the next.
- Feedlot: `arrived` the next day at 14:00.

Then open a case on `D0N0` at Feedlot, with `sources_from` and `infectious_from` 2025-01-01T00:00Z, and `found_at` 2025-01-06T00:00Z.

**Right answer.** Feedlot is `critical`, with 146,000 animals, within seconds. README.md gives 40 s for 500,000 animals over two years of weekly sales. If Depot instead reports each mob out at 16:00 on the day that it came, this case traces the same 146,000 in 1.7 s.

**What it did,** on four cores:

| Head a day | Animals | Variation | Until the case was current |
|-|-|-|-|
| 200 | 146,000 | | 170 s |
| 200 | 146,000 | Feedlot also reports each mob out after 100 days | 128 s |
| 200 | 146,000 | The sick animal is from the last 3, 6 or 12 months, and the case's times move with it | 18, 39 and 77 s |
| 685 | 500,050 | | 585 s |
| 800 | 584,000 | A second case is open, on `D0N1` | Never, in the 21 minutes that I waited |

In the last run, each trace was cut off after 10 minutes and began again, twice. Both cases stayed at `revision` 0 with `is_current` false, and Feedlot got no notice. No reply says that a trace has failed. **A third case, of one animal on another property, waited 600 s for its first list.**

### For the owner to decide

Each of these follows README.md or NOTES.md, and I saw each happen. Dates are in June 2026. Unless it's said otherwise, the herd is missing from a list that's marked current.

1. **Should a second scan in be able to hide a herd?** Roma reports A in on the 10th at 08:00 and out at 18:00, and the sick S in at 12:00 and out at 14:00. A truck with a fast clock has A from 09:00 to 11:00. A's buyer is `high`. Once Roma also reports A in at 15:00, the buyer drops off. So does the buyer of an animal that's in on the 1st, meets S on the 10th, and is scanned in again on the 14th before it leaves. The rules take the two scans for two visits, but README.md called such a stop proved whole. I've corrected it.
2. **Should any report at all put every case behind?** With three reports a second about unrelated cattle, `/notices` was current in none of 60 readings, though each case had been traced in the last second or two and no list changed. On a busy day `is_current` tells a farmer nothing, and an officer can't wait for it before closing a case. A case that's closed straight after a buyer's report never lists that buyer, and closing gives no warning.
3. **Should one keeper be able to take a herd off the list, with no officer told?** A farmer who withdraws their own arrival report drops off. And where A lives with S from the 1st and is sold on the 12th, a mistaken report from another property of A's tag arriving on the 5th takes A's buyer off.
4. **Should a farmer be able to ask about any tag?** One who falsely reports a neighbour's tag gets a notice if it's exposed. Its `contact` now also says when and at which yard.
5. **Should a `clear` visit be checked against where the animals were?** One at Home that names A, which is at Buyer, takes Buyer off. Once S has left Home, a visit that names one unknown tag clears Home and ends its notice.
6. **Should an `infected` visit start a chain?** The later buyer of the infected animal isn't listed until an officer opens another case.
7. **Are these guesses about time acceptable?** Each left a buyer off: a carrier's clock that's 10 hours slow, as when UTC is sent for Queensland's time; nine days in a yard that never reports the animal out; a property's report of a few hours in the middle of a yard's stop; a yard that the sick animal left a minute earlier; and a homebred animal that's found at a yard before Home reports it leaving.
8. **Is the first `contact` enough?** A buyer who got cattle from the sale, and later from the sick animal's own herd, is told only of the sale.

### What else I tried, and found right
- 400 drawn districts, with missing, tied and withdrawn reports and visits, against a new model of the written rules: lists, statuses, animals' times, notices and 583 contacts. The sick animal's own reports were complete in these, and the model took the place of each animal's last link from the server.
- 400 reports and visits, some withdrawn, sent by 12 callers to two copies and then one at a time in another order. The lists, chains and contacts were the same.
- Killing both copies about a second after a report, with a case of 100,000 animals open. It was right and current within 22 s.
- Strangers and other keepers on the officers' routes and on someone else's reports, and `idempotency-key` repeated, raced and reused.
- Odd names, tags, times, ids and paging.
- 110 reports of one mob of 5,000. All were accepted, though they slowed from 1.5 s to 9 s each.
