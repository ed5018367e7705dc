# Notes

## Open questions
- **What makes a property urgent?** The spec doesn't say. Here it's how few contacts lie between it and the sick animal, and then how early its contact was. A vet should confirm that.
- **Can an empty truck or yard pass the disease on?** The spec says that an animal that left first is never linked, so here it can't. For foot-and-mouth it can, and the list would then be too short.
- **What if a report is missing?** The animal is taken to have been there for as long as it could have been, since a needless visit costs less than a missed one.
- **Are keepers trusted?** Here they are. Anyone can report any tag at their own place, so a mistyped tag can end that animal's stay on someone else's property until the report is withdrawn. A farmer who falsely reports a neighbour's tag could also tell from their own notice that the animal is traced. Every report stays on record, with who made it.

## Rules that must always hold
1. Every chain runs forward in time. An animal that left before a contact arrived is never linked through it.
2. No herd that a chain reaches is left off the list, and none had a contact earlier than the one shown.
3. Each animal is counted once, however many chains reach it.
4. A more urgent property is never listed below a less urgent one.
5. A late report counts just as if it had come on time, and a list that doesn't have it yet says so.
6. A farmer never sees the name of another traced property.
