# Livestock contact tracing

When a sick animal is found, this service tells a tracing officer which herds need a veterinary visit. It's an HTTP API that keeps its data in Postgres.

Farmers, carriers and saleyards (*keepers*) report tagged cattle arriving and leaving. An officer opens a *case* on the sick animal. The service follows its companions and its possible sources through properties, trucks and saleyards in time order, and lists the properties that they reach, most urgent first. It revises that list as late reports and vets' results come in. Each farmer gets a *notice* about their own property alone.

Read [Limits](#limits) before you rely on a list.

## Running it

This builds the server and starts it at 127.0.0.1:8080 on a development database, for which Postgres 14 or later has to be installed:

    stet build
    export ADMIN_TOKEN=$(openssl rand -hex 16)
    kit/bin/with-database tmp/main &

In production, run the program itself with DATABASE_URL, ADMIN_TOKEN, HOST, PORT and HOSTS (the names that it answers to). Several copies can share a database, but stop them all before starting a newer build, since its migrations may change the rules. ADMIN_TOKEN is the first officer's only token. To replace it, change that setting and restart every copy.

Once it's listening, this sells a steer, and then finds a sick homebred animal, which no report names, in the herd that it left:

    api() { path=$1; shift; curl -s -w '\n' "127.0.0.1:8080$path" -H "Authorization: Bearer $ADMIN_TOKEN" "$@"; }
    api /accounts --json '{"name":"Ann","role":"farmer"}'
    api /accounts --json '{"name":"Bo","role":"farmer"}'
    api /places --json '{"kind":"property","code":"QABC1234","name":"Wattle Downs","keeper_id":2}'
    api /places --json '{"kind":"property","code":"QXYZ9876","name":"Ironbark","keeper_id":3}'
    api /places/1/reports --json '{"movement":"left","at":"2026-11-09T07:00:00+10:00","tags":["982 000000000002"]}'
    api /places/2/reports --json '{"movement":"arrived","at":"2026-11-09T15:00:00+10:00","tags":["982000000000002"]}'
    api /cases --json '{"tag":"982 000000000001","place_id":1,"sources_from":"2026-10-20T00:00:00Z","infectious_from":"2026-11-05T00:00:00Z","found_at":"2026-11-12T00:00:00Z"}'
    sleep 2; api /cases/1

That lists Wattle Downs as `critical`, and Ironbark as `high` with an earliest contact of 2026-11-09T05:00:00.000Z. Both are `due` a visit, and `api /notices` shows what their farmers are told. This records that a vet tested the steer at Ironbark, and that it hadn't caught the disease before the 18th:

    api /cases/1/visits --json '{"place_id":2,"at":"2026-11-25T00:00:00Z","result":"clear","tags":["982000000000002"],"clear_before":"2026-11-18T00:00:00Z"}'
    sleep 2; api /cases/1

The steer was Ironbark's only link, so only Wattle Downs is left.

## Routes

Each route takes a bearer token, except `GET /healthz`. A write may have an `idempotency-key` header, so that a retry isn't done twice. A list has `items` and `next`, and takes `?limit=` and `?after=`.

| Route | Who | What it does |
|-|-|-|
| `POST /accounts` | Officers | Adds a `farmer`, `carrier`, `saleyard` or `officer` |
| `POST /accounts/:id/token` | Officers | Issues a token, and ends the last one. It refuses the first officer's account, with 409 |
| `POST /places` | Officers | Registers a `property`, `truck` or `saleyard`, with its keeper |
| `POST /places/:id/keeper` | Officers | Hands a place, with its notices and its earlier reports, to the account `keeper_id` |
| `GET /places` | All | Lists the caller's places, or every place for an officer |
| `POST /places/:id/reports` | Its keeper, officers | Reports that up to 5,000 animals `arrived` or `left` |
| `GET /places/:id/reports` | Its keeper, officers | Lists its reports, with the account ids `reported_by` and, once withdrawn, `withdrawn_by` |
| `DELETE /reports/:id` | The keeper who made it, officers | Withdraws a mistaken report, which stays on record. Another's report at the caller's own place gets 403 |
| `POST /cases` | Officers | Opens a case on an animal that was found sick at `place_id`, and replies with its `id` and `is_tag_reported` |
| `GET /cases` | Officers | Lists the cases |
| `GET /cases/:id` | Officers | Shows a case, with all its properties in order of urgency |
| `GET /cases/:id/animals` | Officers | Lists the traced animals, and where each was last. `?last_place_id=` picks one place's |
| `GET /cases/:id/animals/:tag` | Officers | Shows an animal's chain from the sick one, and its chain to it |
| `POST /cases/:id/visits` | Officers | Records that up to 5,000 `tags` tested `clear` or `infected` at a property |
| `GET /cases/:id/visits` | Officers | Lists its visits in the order recorded, with `recorded_by` and, once withdrawn, `withdrawn_at` and `withdrawn_by` |
| `DELETE /visits/:id` | Officers | Withdraws a mistaken visit, which stays on record |
| `POST /cases/:id/close` | Officers | Stops revising a case, and ends its notices. Recording or withdrawing a visit in it then gets 409 |
| `GET /notices` | All | Lists the caller's own properties that need a visit, or every one for an officer, and where their cattle met the disease |

## Reading a case

A *link* is two animals being at one place at the same instant, and a *chain* is a series of links in time order. Companions are traced forward from `infectious_from`, with no end. Possible sources are traced backward from `found_at` to `sources_from`.

| Urgency | Forward, the property had | Or backward, it had |
|-|-|-|
| `critical` | The sick animal | |
| `high` | An animal one link away | The sick animal |
| `medium` | An animal two links away | An animal one link away |
| `low` | Any further one | Any further one |

Within one urgency, the `earliest_contact` comes first. That's the earlier of `exposed_from`, when an animal that may have caught the disease was first there, and `source_from`, when a possible source was. An `infected` visit can make a property more urgent, and that time earlier, as below.

Cases are traced in the background. `is_current` is false until the list has every report, visit and withdrawal, and `traced_at` says how far it has got. A case's animals and chains have both fields too, and notices say whether every open case is current. An animal that isn't traced yet gets a plain 404 for its chains, so check the case before you rely on that.

`revision` goes up whenever the list changes, and a property's `added_in_revision` shows which are new. `is_tag_reported` says whether any report that isn't withdrawn names the case's tag.

An animal's `exposed_at` is the earliest that it could have caught the disease, and its `source_at` the latest that it could have passed it toward the sick one. Its `last_place_id` comes from its reports, and it has a `left_at` if nobody has reported where it went next. In its own case, the sick animal's last place is where it was found, until it moves.

## Vets' visits

A visit's `tags` are the animals that had its `result`, whether ever reported or not. A test misses a fresh infection, so a `clear` visit also has a `clear_before`, no later than its `at`: those animals hadn't caught the disease before then. An `infected` visit has none. A visit counts only in its own case. It isn't a report, so it puts no animal anywhere, and changes no last place.

An animal that a `clear` visit names is traced, forward and backward, as if it had been nowhere before its latest `clear_before`. A contact at that instant or later still counts, and whatever no chain then reaches drops off the list. The sick animal is never cleared, nor is one that an `infected` visit names.

Each listed property has the first `status` that fits:

| Status | When |
|-|-|
| `infected` | It has an `infected` visit. It's listed as `critical` even if no chain reaches it, and its `earliest_contact` is the earliest such visit's `at`, unless a chain gives an earlier one. Its other fields come from chains alone |
| `cleared` | It has a `clear` visit, and none of the animals that it counts is there at or after that visit's `clear_before`, not even a possible source that stayed on or came back. This case gives it no notice |
| `due` | Otherwise. A late report can make a `cleared` property `due` again |

**One untested traced animal keeps its whole herd `due`.** While it's still there, it exposes its tested herd mates again from their `clear_before`, or, if it's only a possible source, it may still have the disease itself. A case's animals with `?last_place_id=` are those that were last there.

## Notices

A property has one notice, with the greatest urgency and the earliest contact of the open cases that list it and haven't cleared it:

    {"place_id":7,"name":"Myall Creek","urgency":"high","earliest_contact":"2026-06-10T18:00:00.000Z",
     "contact":{"at":"2026-06-10T08:00:00.000Z","kind":"saleyard","place":"Roma Saleyards"}}

`contact` tells the farmer which mob to keep apart. It says when and where the first exposed cattle to come there had met the disease. There's none if only the sick animal came, or only a possible source was there.

**If that was on someone else's property, `place` is `another property`,** since a farmer never sees the name of another traced one. Officers get the name, and so does that property's present keeper.

## A stop that's reported at only one end

A *stay* is an animal's time at one place, and a *stop* is a stay on a truck or in a saleyard. If a stay's arrival or departure is missing, a report from elsewhere stands in for it, as NOTES.md sets out. A stop has two more rules:

- **An extra day.** A property's report that stands in for a missing departure counts as 24 hours later, since a farmer often knows only the day. A truck's or a yard's counts at its own time, and whichever then comes first ends the stay. A missing arrival gets no extra day.
- **A week's limit.** A stay reaches at most 168 hours on from an arrival, or back from a departure, that instant included. There's no limit if that place's own next report (for a departure, its previous one) is the other end, however far off. Nor does the limit end a sick animal's stay where it was found, in its own case.

So if a yard reports a steer in at 18:00 and never out, and its buyer reports it arriving at 00:00, it's traced in the yard for the whole of the sale day too. Neither rule changes a stay on a property, or shows in `last_place_id` or `left_at`.

## Limits

The first four groups can leave a herd off the list, or without a visit.

### What an officer has to do
- **Check the tag if `is_tag_reported` is false.** A homebred animal may truly have no reports. But a mistyped tag has none either, and its list looks sound while it lacks the real animal's contacts. Close that case and open another. A slip onto another reported tag isn't caught.
- **Open another case on an animal that tests `infected`.** No chain starts from a visit.
- **Open another case to trace a possible source's other buyers.** They aren't traced from it.
- **Wait until a case is current before closing it,** since a closed case isn't traced again.
- **On a busy day, go by `traced_at`,** since a case is then seldom `is_current`. Before closing one, check that it's later than the last report that matters.

### Mistakes in reports
- **Keepers are trusted.** They can report any tag at their own places, so a mistyped tag can end that animal's stay on someone else's property until the report is withdrawn. Every report stays on record, with who made it and who withdrew it, though the earliest withdrawals have no `withdrawn_by`.
- **One tag is one animal.** A replacement tag, or a tag's printed number in place of its electronic one, counts as another animal and breaks the chain.
- **A truck or a yard that reports an animal in twice is taken to have had it twice.** That can lose a contact between the two, until the repeat is withdrawn.
- **Cattle that come home unsold need a time of return that's later than their departure.** The day alone can leave their herd off the list.
- **Links make no allowance for clocks.** If a carrier's clock is slow, an exposed animal's trip can seem to end before it was exposed, and the others on the truck aren't traced.

### What the service assumes
- **An empty truck or yard passes nothing on.** Animals are linked only if they were there together. For a disease that lingers in a place, such as foot-and-mouth, the list will be too short.
- **A missing report is filled in toward more visits,** since a needless visit costs less than a missed one. So a late report can take a property off the list. A place where the animal was never reported or found can't be filled in.
- **`cleared` goes only by traced animals.** Once they've gone, any `clear` visit clears the property, however few of its other cattle were tested. An animal whose departure was never reported counts as still there. That goes for the property where the sick animal was found too, but an `infected` visit there keeps its notice.
- **The extra day and the week are guesses.** The day can link an animal to the next day's stock, and doesn't make up for a buyer who's more than a day early. An animal that really spends ten days in a yard, which never reports it out, isn't linked there for the last three, though that's still shown as its last place.

### Rare corners
- **A sick animal that's found on a truck or in a yard that never reported it in reaches back a week.** That's counted from `found_at`, so an animal that was there eight days before isn't linked.
- **A property's report inside a fully reported stop gets no extra day.** A yard reports an animal in on Monday and out on Friday, and a property reports it in and out on Wednesday. No departure is missing, so those Wednesday hours are cut from the stop. If the stop is over a week long, the report does get the day.
- **A missing arrival doesn't reach back past a sighting elsewhere.** A homebred animal is found sick at a yard on the 12th, and its only report has it leaving Home on the 14th. It's taken to have been at Home only since the 12th, so a buyer of its herd mates on the 8th isn't listed.
- **A week is the longest stop that's kept whole against other places' reports.** A yard reports an animal in at 08:00 on the 1st, and out on the 12th. If a carrier with a fast clock reports the trip there as 09:00 to 12:00, those hours are cut from the stop.

### What a list or a notice does and doesn't reveal
- **Urgency counts only links and time.** It takes no account of the disease, the size of a herd or how long a contact lasted.
- **A `contact` is only the first.** Cattle that were exposed elsewhere may have come later, and the notice doesn't mention them.
- **A `contact` can hint at another property.** A buyer who knows where an animal was at that time can tell which one is meant. Trucks and saleyards are always named, so don't register one under a property's name.
- **A false report can reveal a trace.** A farmer who reports a neighbour's tag could tell from their own notice that the animal is traced.

### Size and speed
- **A report or a withdrawal has 10 minutes, which limits its animals' history.** Head times reports can be roughly 40 million, or 8,000 reports for each of 5,000 head. That's extrapolated from the times below. Past that, a report has to be split, and a withdrawal can't be made.
- **A trace is slower if longer and longer chains keep reaching one large herd earlier,** since the herd is traced again for each. That takes mobs arriving in the opposite order to the one in which they were exposed.

These times were measured on four cores.

| Job | Time |
|-|-|
| Tracing 40,000 animals, after their last report | 2 s |
| Tracing 500,000 animals on 2,000 properties | 8 to 30 s, in about 550 MB |
| The same after a visit at each property (recording one doesn't wait for a trace) | 22 s |
| Listing that case's animals by `?last_place_id=` | 1 s |
| Tracing 500,000 animals through two years of weekly sales | 40 s |
| Tracing 146,000 animals along 729 links, through a depot to one feedlot | 2 s |
| Tracing two such cases of 584,000 animals together | 20 s |
| Reporting 500 head that have the same 2,400 reports | 3 s |
| Reporting 5,000 such head | 65 s |
| Tracing those 5,000 | 3 minutes |
| Reporting animals whose histories all differ | 10 to 15 s for each million of head times reports |

The database's check of the stays adds about 10% to the time of a small report, and 30% to that of a large mob. It can double the time if thousands of animals all have different histories.

## What's proved, and what's only tested

`stet prove` checks the proofs, and `stet test --scripts` runs the tests, for which you need `psql`. The rules' numbers are those in NOTES.md.

### Proved

**No proof sees the database.** Each assumes that it's given the right reports, stays and visits. Fetching those, saving a trace and showing it to a caller are only tested, unless this section or the next says otherwise. The limits above still apply.

**An animal's stays follow from its reports** (rules 2, 5 and 9).
- It's traced just where and when the rules here and in NOTES.md put it. The order of its reports, and sending one twice, make no difference.
- It's wherever it was reported, and is never at a place between leaving it and coming back.
- After an arrival it stays at least until it's next reported, though a stop may end after a week.
- If a place reports it arriving, and that place's next report has it leaving, it's there throughout. Only a report from elsewhere that's more than a day from both ends can cut into that. For a stop, this is promised only if it lasts a week or less.
- The extra day and the week's limit take nothing from a stop that's reported in that way, however long it is, and change no stay on a property. Neither this promise nor the last covers the time between two arrivals in a row, or two departures.
- If a stop has no departure, a property's report that's up to a day early can't cut its first week short.
- Its last place and `left_at` are where and when its latest stay ends, without the extra day or the week's limit. If it's still on a property, its last place is a property. Other ties are only tested.

**A trace finds just what chains reach,** forward and backward (rules 1 to 4 and 11). This is before any `infected` visit is added. Nothing proves that a trace finishes, or how soon.
- Every chain runs forward in time, and both animals of each link were at that place at that instant.
- Each animal and each place that a chain reaches is there once. An animal's `exposed_at` is the earliest that any chain gives, and its `source_at` is the latest.
- A place has the urgency of the fewest links to it, and the earliest times that any chain gives. It counts each of its animals once.
- The most urgent properties come first, and then the earliest.
- In each case, a place gets just the `contact` that NOTES.md describes, or none. That's a real meeting with an animal that a chain had reached, and the exposed animal was at the place then or later. Who gets a notice, and the choice between cases, are only tested.

**A vet's visit changes only what it should** (rules 2 to 4 and 10).
- A visit puts no animal anywhere. It hides one only if it's `clear` and names it, and then only before its `clear_before`. It never hides the sick animal, or one that an `infected` visit names. That the trace is run with those animals hidden is only tested.
- The list has just the properties that a chain still reaches or that have an `infected` visit, once each and in order.
- A property with no `infected` visit is just as the trace gave it. One with such a visit is never less urgent, or later, than its chains make it.
- Each `status`, and an infected property's fields, are what "Vets' visits" says.

**In its own case, the sick animal is where it was found until it moves** (rule 7).
- It's taken to have moved just when NOTES.md says so.
- Until then, any page of animals that has it shows it where it was found, with no `left_at`. That it's on one of the pages, and that `?last_place_id=` agrees, are only tested.
- Its stays keep it there until it moves, and always have it wherever it was reported, at those instants. The rest of its stays, and that the trace uses them, are only tested.

**Routes and cases are kept apart** (rules 6 and 8).
- Only officers are admitted, except to `/healthz` and the routes marked above for keepers or for all. Telling an officer from a keeper is only tested.
- Apart from migrations, only making or withdrawing a report changes the stays that all cases share.
- Opening a case can't write a report or a list. Working out a trace writes nothing, can't read any case's saved list, and asks for no other case's visits. That opening a case and saving its trace leave other cases alone is only tested.

**A trace notes how up to date it is before it reads anything** (rule 5). The database's *edition* is a number that rises whenever the reports change. A trace notes it before it reads any report or stay, and does the same for its case's visits. Only that order is proved. That `is_current` comes out right is partly checked as it runs, and otherwise tested.

### Checked as it runs

The database refuses a commit that breaks one of these rules:
- Each animal that the commit touches has exactly the stays and the last place that its reports give (rule 5). Rows from before this check are checked when their animal next changes.
- Each such commit raises the edition, so it leaves no list marked current. The edition never falls, and no list is ahead of it (rule 5). The database doesn't check a list's contents.
- A visit is never deleted, and is changed only by being withdrawn, once. So each visit and withdrawal leaves its case behind until it's traced again (rule 5).
- No case has an animal or a property twice (rule 3).
- A withdrawal names the report's maker or an officer. That it names the caller is only tested.

The server checks rule 6 on every call of `GET /places` and `GET /notices`, which are the only replies to keepers that name a place. They fail rather than list someone else's place, or name someone else's property in a `contact`. That check trusts the kind and the keeper that the database gives.

### Only tested

Everything else is only tested. src/server_tests has a file for each subject, whose tests run the whole server on Postgres.

- **The server's answers match a simple model.** Tests send random reports, visits, withdrawals and cases. Each list, traced animal, chain and notice that's marked current has to match what the model works out afresh for that case (rules 5, 8 and 11). Since chains can tie, the model takes each animal's last link from the server, once it has found that chain real and earliest.
- **Each animal's last place matches a second model,** the sick animal's included (rule 7).
- **`is_tag_reported` is right** straight after each report and withdrawal (rule 12).
- **Opening a case or recording a visit changes no other case** (rule 8), and a change of `contact` alone leaves `revision` as it was (rule 11).
- **Keepers learn nothing of other properties** (rule 6). Their replies stay the same when another property's name changes, or when one further down a chain is traced. Every route is also tried as another farmer.
- **Access ends when it should.** Only an account's newest token works, and only a place's present keeper and officers can see it or report for it (rule 6). Nothing of the seller's is saved after a handover, and no visit is saved or withdrawn after its case is closed.
- **The database returns just the stays that a trace asks for,** which the proofs assume. A trace reads each stay only a few times, and settles ties as a plain search does.
- **Races, crashes and lost replies lose no report,** and a retry under its key isn't saved twice.
- **Older builds' databases are upgraded,** and their open cases get the contacts that a trace would give.
- **The built server copes with large inputs.** The scripts in test/ run a large outbreak on two copies, a long chain, a large upgrade, and the sale of a herd with years of reports. Those in slow/ are larger, and are run by hand, as in `DATA=$(mktemp -d) PROGRAM=tmp/main PORT=8090 kit/bin/with-database slow/old_herds.py`.
