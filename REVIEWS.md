# Reviews

## 2027-01-08, of 087b1d1

One bug, which is in the time that a trace takes. No list, status or notice differed from what the rules give.

### Bug: a yard that holds cattle overnight makes a trace take minutes, or never finish

**Input.** Register a saleyard, Depot, and a property, Feedlot. For each of 730 days from 2025-01-01, take 200 new tags (`D0N0` to `D0N199` on day 0, and so on), and make three reports:
- Depot: `arrived` that day at 08:00.
- Depot: `left` the next day at 10:00, so each mob meets the next.
- Feedlot: `arrived` the next day at 14:00.

Then open a case on `D0N0` at Feedlot, with `sources_from` and `infectious_from` 2025-01-01T00:00Z, and `found_at` 2025-01-06T00:00Z.

**Right answer.** Feedlot is `critical`, with 146,000 animals, within seconds. README.md gives 40 s for 500,000 animals over two years of weekly sales. If Depot instead reports each mob out at 16:00 on the day that it came, this case traces the same 146,000 in 1.7 s.

**What it did,** on four cores:

| Head a day | Animals | Variation | Until the case was current |
|-|-|-|-|
| 200 | 146,000 | | 170 s |
| 200 | 146,000 | Feedlot also reports each mob out after 100 days | 128 s |
| 200 | 146,000 | The sick animal is from the last 3, 6 or 12 months, and the case's times move with it | 18, 39 and 77 s |
| 685 | 500,050 | | 585 s |
| 800 | 584,000 | A second case is open, on `D0N1` | Never, in the 21 minutes that I waited |

In the last run, each trace was cut off after 10 minutes and began again, twice. Both cases stayed at `revision` 0 with `is_current` false, and Feedlot got no notice. No reply says that a trace has failed. **A third case, of one animal on another property, waited 600 s for its first list.**

### For the owner to decide

Each of these follows README.md or NOTES.md, and I saw each happen. Dates are in June 2026. Unless it's said otherwise, the herd is missing from a list that's marked current.

1. **Should a second scan in be able to hide a herd?** Roma reports A in on the 10th at 08:00 and out at 18:00, and the sick S in at 12:00 and out at 14:00. A truck with a fast clock has A from 09:00 to 11:00. A's buyer is `high`. Once Roma also reports A in at 15:00, the buyer drops off. So does the buyer of an animal that's in on the 1st, meets S on the 10th, and is scanned in again on the 14th before it leaves. The rules take the two scans for two visits, but README.md called such a stop proved whole. I've corrected it.
2. **Should any report at all put every case behind?** With three reports a second about unrelated cattle, `/notices` was current in none of 60 readings, though each case had been traced in the last second or two and no list changed. On a busy day `is_current` tells a farmer nothing, and an officer can't wait for it before closing a case. A case that's closed straight after a buyer's report never lists that buyer, and closing gives no warning.
3. **Should one keeper be able to take a herd off the list, with no officer told?** A farmer who withdraws their own arrival report drops off. And where A lives with S from the 1st and is sold on the 12th, a mistaken report from another property of A's tag arriving on the 5th takes A's buyer off.
4. **Should a farmer be able to ask about any tag?** One who falsely reports a neighbour's tag gets a notice if it's exposed. Its `contact` now also says when and at which yard.
5. **Should a `clear` visit be checked against where the animals were?** One at Home that names A, which is at Buyer, takes Buyer off. Once S has left Home, a visit that names one unknown tag clears Home and ends its notice.
6. **Should an `infected` visit start a chain?** The later buyer of the infected animal isn't listed until an officer opens another case.
7. **Are these guesses about time acceptable?** Each left a buyer off: a carrier's clock that's 10 hours slow, as when UTC is sent for Queensland's time; nine days in a yard that never reports the animal out; a property's report of a few hours in the middle of a yard's stop; a yard that the sick animal left a minute earlier; and a homebred animal that's found at a yard before Home reports it leaving.
8. **Is the first `contact` enough?** A buyer who got cattle from the sale, and later from the sick animal's own herd, is told only of the sale.

### What else I tried, and found right
- 400 drawn districts, with missing, tied and withdrawn reports and visits, against a new model of the written rules: lists, statuses, animals' times, notices and 583 contacts. The sick animal's own reports were complete in these, and the model took the place of each animal's last link from the server.
- 400 reports and visits, some withdrawn, sent by 12 callers to two copies and then one at a time in another order. The lists, chains and contacts were the same.
- Killing both copies about a second after a report, with a case of 100,000 animals open. It was right and current within 22 s.
- Strangers and other keepers on the officers' routes and on someone else's reports, and `idempotency-key` repeated, raced and reused.
- Odd names, tags, times, ids and paging.
- 110 reports of one mob of 5,000. All were accepted, though they slowed from 1.5 s to 9 s each.

## 2027-01-08, a second review, of 35b6de8

The code is as it was above, so that bug and those questions stand. This looked at long histories, upgrades, failures of the database and sick animals with missing reports. It found two bugs, each of which needs unusual conditions. No list or notice differed from what the rules give.

### Bug 1: once a herd has about 2,350 reports, its next gets 500, and so does a withdrawal

**Input.** Register two properties, Dairy and Block, and take 500 tags. Each day from 2020-01-01, report all 500 `left` one of them at 06:00 and `arrived` at the other at 08:00, turn about. That makes 2,350 reports in a little over three years. A herd that went out and back daily would have as many in 20 months.

I sent 920 through the API on one database. To save hours, I loaded most of a longer history into another by SQL, in commits that passed the database's own check of the stays. Every reply below is the built server's.

**Right answer.** 201 for each report, and 204 for a withdrawal. README.md allows 5,000 animals in a report, and sets no limit on an animal's history.

**What it did.**
- Report 1,001 took 3 s, and report 2,301 took 7 s.
- Report 2,351 got 500: "this needs more than a request's memory limit of 268435456 bytes: it may have been done". It wasn't saved. A retry got 500 too, and so did **a buyer's report of those cattle arriving.**
- The same movement was accepted as two reports of 250, though nothing tells the keeper to try that.
- After two such movements, **an officer's `DELETE /reports/:id` of a report of all 500 got 500, twice,** and the report stayed in force. A withdrawal can't be split.

### Bug 2: an upgrade straight after a first large trace keeps the service down for 10 minutes

**Input.** On a new database, run a build of b178b00, from before notices had a `contact`. Send the reports of test/outbreak.py for 60 sales, which is 300,000 animals on 1,220 properties, but leave the last 100 head out of each of the yard's departures. Then open its case. As soon as that's current, stop the server and start this build.

**Right answer.** It's listening in seconds. With a wait of 90 s before the stop, the same upgrade took 6 s.

**What it did.** It stayed in the step `fill_contacts` for 580 s, and for 14 minutes in another run on a busier machine. It served nothing meanwhile, and README.md has every other copy stopped for an upgrade. A database that has already had this step isn't affected.

### For the owner to decide

These go on from the eight above. Each follows the written rules, and I saw each happen. Dates are in June 2026. In 9 and 10, Roma has the sick S and another animal, A, on the 10th from 08:00 to 16:00, and S arrives at Home at 18:00.

9. **Should a farmer who knows only the day be able to report cattle coming home unsold?** Far reports A leaving at 06:00, and arriving back "on the 10th", as 00:00. A is then taken never to have come back, and its last place is Roma. Far falls from `high` to `medium`, with no `contact`, and is off the list if the case's times begin at 07:00. If Far gives 00:00 for both, the return is refused with 409, and Far is `medium` again.
10. **Should opening a case warn that no report has its tag?** A goes to Buyer. With S's tag mistyped, the case is accepted and becomes current, with Home `critical` and Buyer missing. It even counts animals, since S is traced as a herd mate.
11. **Should a possible source's other buyers be listed?** Far sells A to Home on the 3rd, where S is later found, and its herd mate B to Other on the 5th. Far is listed as a possible source, and B is traced, but Other isn't listed, even after an `infected` visit at Far.

### What else I tried, and found right
- 1,100 drawn districts, in which the sick animal's reports were missing, tied or at odds with where it was found, against a new model: lists, animals' times and 2,142 contacts. The model took the place of each animal's last link from the server. 500 of them were loaded and traced by builds of b178b00 or 7dbb214, and then upgraded.
- Upgrades from both of those with 300,000 animals, after the 90 s wait. They took 6 and 20 s, and gave the notices that a new trace did.
- 1,075 reports and 235 withdrawals, over 18,000 tags with mixed histories, at a microsecond either side of a day, a week and the start of 1970. The database's check refused none.
- Cutting 318 of the database's connections during 1,319 reports, which were retried under their keys. Each was saved once, and the case was right 41 s after the last cut.
- A case of 2,000,000 animals (22 s), 20 cases of 30,000 properties each (22 s in all) with their notices paged, and a chain of 2,999 links.
- 40 reports of 5,000 head at once, closing a case during its trace, and a new case among six large ones that steady reports kept behind.
