# Notes

## Open questions
Each was tried on the running service. The first four can leave a herd off the list without warning.

- **Should a stand-in for a missing report get a day's margin?** A yard reports a steer in on the evening before a sale, but not out. Its buyer knows only the day, and reports it arriving at 00:00. So it misses the sale, and the buyer isn't listed. A property's missing departure works the same way. A margin would catch that, but link each such animal to another day's stock.
- **Should a missing arrival reach back past a sighting elsewhere?** A homebred animal is found sick at a yard on the 12th, and its only report has it leaving Home on the 14th. It's taken to have been at Home only since the 12th, so a buyer of its herd mates on the 8th isn't listed. The alternative is to keep it at Home all along, at the cost of needless visits.
- **Should a link allow for clocks that disagree?** Each place's times are taken as given. If a carrier's clock is slow, an exposed animal's trip can seem to end before it was exposed, and the others on the truck aren't traced. A margin would catch that, but loosens rule 1.
- **Is a week the longest stop on a truck or in a yard?** Up to then, its arrival and departure count as one stay. After that they may be from two visits, so another place's wrong clock can still cut hours out of the stay. With no limit, two missing reports could keep an animal in a yard for months.
- **May a keeper withdraw an officer's report?** They can at their own place, which can take their property off the list, and who withdrew it isn't recorded. The alternative is that only an officer can.
- **What happens when a property is sold?** Its keeper can't be changed, so the seller's account goes on getting its notices. The alternative is a route that hands it over.
- **Should every reply say whether it's up to date?** Only a case does. Its animals, its chains and the notices don't, so they can be empty or behind with no sign of it.

## Rules that must always hold
1. Every chain runs forward in time. An animal that left before a contact arrived is never linked through it.
2. No herd that a chain reaches is left off the list, and none had a contact earlier than the one shown.
3. Each animal is counted once, however many chains reach it.
4. A more urgent property is never listed below a less urgent one.
5. A late report counts just as if it had come on time, and a list that doesn't have it yet says so.
6. A farmer never sees the name of another traced property.
7. In its own case, a sick animal that hasn't moved since it was found is listed there, and nowhere else.
8. Opening a case changes nothing in another case.

## Other rules
- Urgency goes by how few links lie between a property and the sick animal, and then by how early its contact was. README.md has the scale.
- An empty truck or yard passes nothing on.
- A missing report is filled in toward more visits, since a needless visit costs less than a missed one.
- One tag is one animal.
- Keepers are trusted, and may report any tag at their own places. Every report stays on record, with who made it, even once it's withdrawn.
- An animal that leaves at the very instant that another arrives has met it.
- An animal with no reported departure stays until it's next reported elsewhere, or for good. One with no reported arrival has been there since it was last reported elsewhere, or always.
- Places' times may disagree by a day, so a report from elsewhere within 24 hours doesn't stand in for a missing one. On a truck or in a saleyard, the next arrival or the last departure anywhere does.
- If a truck or a saleyard reports an animal arriving, and next reports it leaving within a week, no report is missing. The stay is then worked out as on a property.
- A sick animal is taken to be where it was found, even if no report puts it there. It's traced as staying on there even if another place reports it at that very instant. That holds for its own case only.
- A closed case keeps its animals, but their last places go on following the reports.
- A property is listed even if no other tagged animal was reported there. Trucks and saleyards carry chains, but aren't listed.
- An animal counts once in its case's total, and once at each property that it's traced to.
- A report is refused whole, with 409, if it has an animal both arrive at a place and leave it at one instant.
- A time has to be after the start of 1970, and no more than 10 minutes ahead of the server's clock.
- Tags and places' codes have 1 to 32 letters and digits. Case, spaces and hyphens are ignored.
- A place has one keeper, who can't be changed: a farmer for a property, a carrier for a truck, and a saleyard's account for a saleyard.
