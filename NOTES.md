# Notes

## Open questions
- **What makes a property urgent?** The spec doesn't say. Here it's how few contacts lie between it and the sick animal, and then how early its contact was. A vet should confirm that.
- **Can an empty truck or yard pass the disease on?** The spec says that an animal that left first is never linked, so here it can't. For foot-and-mouth it can, and the list would then be too short.
- **What if a report is missing?** The animal is taken to have been there for as long as it could have been, since a needless visit costs less than a missed one.
- **Can an animal have two numbers?** Here one tag is one animal. A replacement tag, or a tag's printed number in place of its electronic one, counts as another animal and breaks the chain.
- **Are keepers trusted?** Here they are. Anyone can report any tag at their own place, so a mistyped tag can end that animal's stay on someone else's property until the report is withdrawn. A farmer who falsely reports a neighbour's tag could also tell from their own notice that the animal is traced. Every report stays on record, with who made it.

## Rules that must always hold
1. Every chain runs forward in time. An animal that left before a contact arrived is never linked through it.
2. No herd that a chain reaches is left off the list, and none had a contact earlier than the one shown.
3. Each animal is counted once, however many chains reach it.
4. A more urgent property is never listed below a less urgent one.
5. A late report counts just as if it had come on time, and a list that doesn't have it yet says so.
6. A farmer never sees the name of another traced property.
7. In its own case, a sick animal that hasn't moved since it was found is listed there, and nowhere else.
8. Opening a case changes nothing in another case.

## Other rules
- An animal that leaves at the very instant that another arrives has met it.
- An animal with no reported departure stays until it's next reported elsewhere, or for good. One with no reported arrival has been there since it was last reported elsewhere, or always.
- Places' times may disagree by a day, so a report from elsewhere within 24 hours doesn't stand in for a missing one. On a truck or in a saleyard, the next arrival or the last departure anywhere always does.
- A sick animal is taken to be where it was found, even if no report puts it there. That holds for its own case only.
- A closed case keeps its animals, but their last places go on following the reports.
- A property is listed even if no other tagged animal was reported there. Trucks and saleyards carry chains, but aren't listed.
- An animal counts once in its case's total, and once at each property that it's traced to.
- A report is refused whole, with 409, if it has an animal both arrive at a place and leave it at one instant.
- A time has to be after the start of 1970, and no more than 10 minutes ahead of the server's clock.
- Tags and places' codes have 1 to 32 letters and digits. Case, spaces and hyphens are ignored.
- A place has one keeper, who can't be changed: a farmer for a property, a carrier for a truck, and a saleyard's account for a saleyard.
