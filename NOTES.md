# Notes

## Open questions
None.

## Rules that must always hold
1. Every chain runs forward in time. An animal that left before a contact arrived is never linked through it.
2. No herd that a chain reaches is left off the list, and none had a contact earlier than the one shown.
3. Each animal is counted once, however many chains reach it.
4. A more urgent property is never listed below a less urgent one.
5. A late report counts just as if it had come on time, and no reply says that it's current while it lacks a report, a vet's visit or a withdrawal that was accepted before the call.
6. A farmer never sees the name of another traced property.
7. In its own case, a sick animal that hasn't moved since it was found is listed there, and nowhere else.
8. Opening a case changes nothing in another case.
9. The extra day and the week's limit never shorten a stop whose arrival and departure were both reported.
10. Only a place's present keeper, and officers, can see it or report for it. A notice's `contact` shows others only its kind, and a truck's or a saleyard's name.
11. A `clear` visit breaks a chain only at an animal that it names, and only before its `clear_before`.
12. The same reports and visits in force give the same list, whatever order they came in, apart from revision numbers.
13. A visit changes nothing in another case, not even `is_current`.
14. A notice's `contact` is a real link on a chain that reaches that property.
15. Notices that are marked current have the `contact` that the reports and visits in force give.
16. A `contact` has no bearing on which properties get notices, their urgency or their earliest contact, or on a case's own replies and `revision`.
17. `is_tag_reported` is true just when a report in force names the case's tag. It has no bearing on the list, `revision` or `is_current`.

## Other rules
- Urgency goes by how few links lie between a property and the sick animal, and then by how early its contact was. README.md has the scale.
- An empty truck or yard passes nothing on.
- A missing report is filled in toward more visits, since a needless visit costs less than a missed one.
- One tag is one animal.
- Keepers are trusted, and may report any tag at their own places. Every report stays on record, with who made it, even once it's withdrawn.
- Withdrawing a report that's already withdrawn gets 404, whoever made it.
- An animal that leaves at the very instant that another arrives has met it.
- An animal with no reported departure stays until it's next reported elsewhere, or for good. One with no reported arrival has been there since it was last reported elsewhere, or always. On a truck or in a saleyard, README.md's extra day and week's limit then apply.
- Places' times may disagree by a day, so a report from elsewhere within 24 hours doesn't stand in for a missing one. On a truck or in a saleyard, the next arrival or the last departure anywhere does.
- If a truck or a saleyard reports an animal arriving, and next reports it leaving within a week, no report is missing. The stay is then worked out as on a property.
- A sick animal is taken to be where it was found, even if no report puts it there. It's traced as staying on there even if another place reports it at that very instant. Unless its reports already keep it there, being found counts as a report from that place, extra day included. That holds for its own case only.
- A repeated arrival doesn't end the stay that a sick animal was found in. Its other visits to that truck or yard have the week's limit.
- A closed case keeps its animals, but their last places go on following the reports.
- A property is listed even if no other tagged animal was reported there. Trucks and saleyards carry chains, but aren't listed.
- An animal counts once in its case's total, and once at each property that it's traced to.
- A report is refused whole, with 409, if it has an animal both arrive at a place and leave it at one instant.
- A time has to be after the start of 1970, and no more than 10 minutes ahead of the server's clock.
- Tags and places' codes have 1 to 32 letters and digits. Case, spaces and hyphens are ignored.
- A place has one keeper at a time: a farmer for a property, a carrier for a truck, and a saleyard's account for a saleyard.
- A handover waits for the reports and withdrawals that are under way at that place. A seller who retries one of those under its `idempotency-key` still gets the first reply, and nothing new is saved.
- A `POST /cases` that's retried under its `idempotency-key` gets the first reply, with `is_tag_reported` as it was then.
- Only officers record, list and withdraw vets' visits. A withdrawn visit stays on record, and counts for nothing.
- In a visit's own case, an animal that it finds `clear` is traced as if it had been nowhere before its latest `clear_before`. The sick animal is never cleared, nor is one that an `infected` visit names.
- A visit isn't a report. It puts no animal anywhere, and it clears the animals that it names wherever their reports have them.
- A property with an `infected` visit is listed as `critical` and `infected`, whatever its other visits found. No chain starts there.
- Any other is `cleared` if it has a `clear` visit, and none of the animals that it counts is there at or after the latest `clear_before` of its visits. That includes a possible source that stayed on or came back. The rest are `due`.
- A case gives no notice for a property that's `cleared` in it.
- A visit with bad input gets 400 even if its case is unknown or closed, and a second withdrawal gets 404 even in a closed case.
- Closing a case waits for the visits and withdrawals that are under way in it, but not for their trace. If its list lacks one, it's never current again.
- An animal that two places could have exposed at one instant was exposed where its chain shows, so a `contact` agrees with that chain.
