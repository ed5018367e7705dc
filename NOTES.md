# Notes

## Open questions
Either of these can leave a herd off the list.

- **How far back does a sick animal's stay go, if it's found on a truck or in a yard that never reported it in?** The week's limit doesn't *end* that stay, and I took it still to apply going back, counted from `found_at`. So an animal that was there eight days before isn't linked. The alternative is no limit, which links every sale since `sources_from`.
- **Should a property's report get its extra day inside a stop that's reported in full?** A yard reports an animal in on Monday and out on Friday, and a property reports it in and out on Wednesday. No departure is missing, so I gave it no day, and those Wednesday hours are cut from the stop. If the stop is over a week long, it does get the day.

## Rules that must always hold
1. Every chain runs forward in time. An animal that left before a contact arrived is never linked through it.
2. No herd that a chain reaches is left off the list, and none had a contact earlier than the one shown.
3. Each animal is counted once, however many chains reach it.
4. A more urgent property is never listed below a less urgent one.
5. A late report counts just as if it had come on time, and no reply says that it's current while it lacks a report accepted before the call.
6. A farmer never sees the name of another traced property.
7. In its own case, a sick animal that hasn't moved since it was found is listed there, and nowhere else.
8. Opening a case changes nothing in another case.
9. The extra day and the week's limit never shorten a stop whose arrival and departure were both reported.
10. Only a place's present keeper, and officers, can see it or report for it.

## Other rules
- Urgency goes by how few links lie between a property and the sick animal, and then by how early its contact was. README.md has the scale.
- An empty truck or yard passes nothing on.
- A missing report is filled in toward more visits, since a needless visit costs less than a missed one.
- One tag is one animal.
- Keepers are trusted, and may report any tag at their own places. Every report stays on record, with who made it, even once it's withdrawn.
- Withdrawing a report that's already withdrawn gets 404, whoever made it.
- An animal that leaves at the very instant that another arrives has met it.
- An animal with no reported departure stays until it's next reported elsewhere, or for good. One with no reported arrival has been there since it was last reported elsewhere, or always. On a truck or in a saleyard, README.md's extra day and week's limit then apply.
- Places' times may disagree by a day, so a report from elsewhere within 24 hours doesn't stand in for a missing one. On a truck or in a saleyard, the next arrival or the last departure anywhere does.
- If a truck or a saleyard reports an animal arriving, and next reports it leaving within a week, no report is missing. The stay is then worked out as on a property.
- A sick animal is taken to be where it was found, even if no report puts it there. It's traced as staying on there even if another place reports it at that very instant. Unless its reports already keep it there, being found counts as a report from that place, extra day included. That holds for its own case only.
- A repeated arrival doesn't end the stay that a sick animal was found in. Its other visits to that truck or yard have the week's limit.
- A closed case keeps its animals, but their last places go on following the reports.
- A property is listed even if no other tagged animal was reported there. Trucks and saleyards carry chains, but aren't listed.
- An animal counts once in its case's total, and once at each property that it's traced to.
- A report is refused whole, with 409, if it has an animal both arrive at a place and leave it at one instant.
- A time has to be after the start of 1970, and no more than 10 minutes ahead of the server's clock.
- Tags and places' codes have 1 to 32 letters and digits. Case, spaces and hyphens are ignored.
- A place has one keeper at a time: a farmer for a property, a carrier for a truck, and a saleyard's account for a saleyard.
- A handover waits for the reports and withdrawals that are under way at that place. A seller who retries one of those under its `idempotency-key` still gets the first reply, and nothing new is saved.
