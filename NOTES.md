# Notes

## Open questions
None.

## Rules that must always hold
1. Every chain runs forward in time. An animal that left before a contact arrived is never linked through it.
2. No herd that a chain reaches is left off the list, and none had a contact earlier than the one shown.
3. Each animal is counted once, however many chains reach it.
4. A more urgent property is never listed below a less urgent one.
5. A late report counts just as if it had come on time: the same reports and visits in force give the same list and the same `contact`, whatever order they came in, apart from revision numbers. No reply says that it's current while it lacks a report, a visit or a withdrawal that was accepted before the call.
6. A farmer never sees the name of another traced property. Only a place's present keeper, and officers, can see it or report for it. A notice's `contact` shows others only its kind, and a truck's or a saleyard's name.
7. In its own case, a sick animal that hasn't moved since it was found is listed there, and nowhere else.
8. Opening a case, or recording or withdrawing a visit in it, changes nothing in another case, not even `is_current`.
9. The extra day and the week's limit never shorten a stop whose arrival and departure were both reported.
10. A `clear` visit breaks a chain only at an animal that it names, and only before its `clear_before`.
11. A notice's `contact` is a real link on a chain that reaches that property. A change of `contact` alone never raises a case's `revision`.
12. `is_tag_reported` is true just when a report in force names the case's tag.

## Other rules
These are the ones that neither SPEC.md nor README.md gives.

### The rule for stays
- A stay includes both its ends, so an animal that leaves at the very instant that another arrives has met it.
- A stay with a missing end reaches to the animal's nearest report on that side. If there's none, the animal is there for good, or always has been. On a truck or in a saleyard, README.md's extra day and week's limit then apply.
- Places' times may disagree by a day, so a report from elsewhere within 24 hours doesn't stand in for a missing one. On a truck or in a saleyard, the next arrival or the last departure anywhere does.
- If a truck or a saleyard reports an animal arriving, and next reports it leaving within a week, no report is missing. The stay is then worked out as on a property.

### The sick animal, in its own case
- It's taken to be where it was found, even if no report puts it there. It's traced as staying on there even if another place reports it at that very instant. Unless its reports already keep it there, being found counts as a report from that place, extra day included.
- It has moved if a report in force is dated after `found_at`, or has it leaving that place at `found_at` exactly. Its reports then give its last place, as they do in every other case. Until then it has no `left_at`.
- A repeated arrival doesn't end the stay that it was found in. Its other stops on that truck or in that yard have the week's limit.

### Cases
- A property is listed even if no other tagged animal was reported there. Trucks and saleyards carry chains, but aren't listed.
- Properties with the same urgency and `earliest_contact` are listed in the order that they were registered.
- `revision` is 0 before the first trace, and goes up even if only a `status` changes.
- A property that drops off the list and comes back gets a new `added_in_revision`.
- An animal counts once in its case's total, and once at each property that it's traced to.
- If an animal's reports leave it in more than one place, its last place is a property before a truck or a yard.
- `is_tag_reported` goes by the reports at the time of the call, even in a case that's behind or closed. It has no bearing on the list, `revision` or `is_current`.
- A `clear` visit clears the animals that it names wherever their reports have them.
- A closed case keeps its animals, but their last places go on following the reports.

### Notices
- To find a property's `contact`, take the animals that were there at its `exposed_from`, and had been exposed at another place by then. Choose the one with the earliest `exposed_at`, and then the first tag. The `contact` is the last link of the chain that's shown for that animal from the sick one, even if another chain ties with it.
- Of several cases, the notice has the `contact` with the earliest `at`, and then that of the case that was opened first.
- A page of notices is current if no open case is behind, and that's the same for every caller.

### Input
- A time has to be after the start of 1970, and no more than 10 minutes ahead of the server's clock.
- Tags and places' codes have 1 to 32 letters and digits. Case, spaces and hyphens are ignored.
- A place has one keeper at a time: a farmer for a property, a carrier for a truck, and a saleyard's account for a saleyard.
- A report is refused whole, with 409, if it has an animal both arrive at a place and leave it at one instant.
- A visit with bad input gets 400 even if its case is unknown or closed.

### Repeats and races
- Withdrawing a report or a visit that's already withdrawn gets 404, whoever made it, and even in a closed case.
- Closing a case that's already closed gets 204, and leaves `closed_at` as it was.
- A `POST /cases` that's retried under its `idempotency-key` gets the first reply, with `is_tag_reported` as it was then.
- A handover waits for the reports and withdrawals that are under way at that place. A seller who retries one of those under its `idempotency-key` still gets the first reply, and nothing new is saved.
- Closing a case waits for the visits and withdrawals that are under way in it, but not for their trace. If its list lacks one, it's never current again.
