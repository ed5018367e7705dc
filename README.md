# Livestock contact tracing

An HTTP service on Postgres that follows cattle through properties, trucks and saleyards in time order, to decide which herds need a veterinary visit. Farmers, carriers and saleyards (*keepers*) report tagged animals arriving and leaving. An officer opens a case on a sick animal, and gets a list of properties, most urgent first, which is revised as late reports come in.

## Running it

`stet build` writes tmp/main. This starts it at 127.0.0.1:8080 on a development database, for which Postgres 14 or later has to be installed:

    export ADMIN_TOKEN=$(openssl rand -hex 16)
    kit/bin/with-database tmp/main &

In production, run the program itself with DATABASE_URL, ADMIN_TOKEN, HOST, PORT and HOSTS (the names that it answers to). Several copies can share a database. ADMIN_TOKEN is the first officer's token.

Once it's listening, this sells a steer, and then finds a sick animal in the herd that it left:

    api() { path=$1; shift; curl -s -w '\n' "127.0.0.1:8080$path" -H "Authorization: Bearer $ADMIN_TOKEN" "$@"; }
    api /accounts --json '{"name":"Ann","role":"farmer"}'
    api /accounts --json '{"name":"Bo","role":"farmer"}'
    api /places --json '{"kind":"property","code":"QABC1234","name":"Wattle Downs","keeper_id":2}'
    api /places --json '{"kind":"property","code":"QXYZ9876","name":"Ironbark","keeper_id":3}'
    api /places/1/reports --json '{"movement":"left","at":"2026-11-09T07:00:00+10:00","tags":["982 000000000002"]}'
    api /places/2/reports --json '{"movement":"arrived","at":"2026-11-09T15:00:00+10:00","tags":["982000000000002"]}'
    api /cases --json '{"tag":"982 000000000001","place_id":1,"sources_from":"2026-10-20T00:00:00Z","infectious_from":"2026-11-05T00:00:00Z","found_at":"2026-11-12T00:00:00Z"}'
    sleep 2; api /cases/1

That lists Wattle Downs as `critical`, and Ironbark as `high` with an earliest contact of 2026-11-09T05:00:00.000Z.

## Routes

Each takes a bearer token, except `GET /healthz`. A write may have an `idempotency-key` header, so that a retry isn't done twice. A list has `items` and `next`, and takes `?limit=` and `?after=`.

| Route | Who | What it does |
|-|-|-|
| `POST /accounts` | Officers | Adds a `farmer`, `carrier`, `saleyard` or `officer` |
| `POST /accounts/:id/token` | Officers | Issues a token, and ends the last one |
| `POST /places` | Officers | Registers a `property`, `truck` or `saleyard`, with its keeper |
| `GET /places` | All | Lists the caller's places, or every place for an officer |
| `POST /places/:id/reports` | Its keeper, officers | Reports that up to 5,000 animals `arrived` or `left` |
| `GET /places/:id/reports` | Its keeper, officers | Lists its reports |
| `DELETE /reports/:id` | Its keeper, officers | Withdraws a mistaken report, which stays on record |
| `POST /cases` | Officers | Opens a case on an animal that was found sick at `place_id` |
| `GET /cases` | Officers | Lists the cases |
| `GET /cases/:id` | Officers | Shows a case, with all its properties in order of urgency |
| `GET /cases/:id/animals` | Officers | Lists the traced animals, and where each was last. `?last_place_id=` picks one place's |
| `GET /cases/:id/animals/:tag` | Officers | Shows an animal's chain from the sick one, and its chain to it |
| `POST /cases/:id/close` | Officers | Stops revising a case, and ends its notices |
| `GET /notices` | All | Lists the caller's own properties that need a visit, or every one for an officer |

## Reading a case

Companions are traced forward from `infectious_from`, with no end. Possible sources are traced backward from `found_at` to `sources_from`. A *link* is two animals being at one place at the same instant.

| Urgency | Forward, the property had | Or backward, it had |
|-|-|-|
| `critical` | The sick animal | |
| `high` | An animal one link away | The sick animal |
| `medium` | An animal two links away | An animal one link away |
| `low` | Any further one | Any further one |

Within one urgency, the `earliest_contact` comes first. That's the earlier of `exposed_from`, when an animal that may have caught the disease was first there, and `source_from`, when a possible source was.

Cases are traced in the background. `is_current` is false until the list has every report, and `traced_at` says how far it has got. `revision` is 0 before the first trace, and goes up whenever the list changes. A property's `added_in_revision` shows which are new.

An animal's `exposed_at` is the earliest that it could have caught the disease, and its `source_at` the latest that it could have passed it toward the sick one. Its `last_place_id` comes from its reports, and it has a `left_at` if nobody has reported where it went next.

In its own case, the sick animal's last place is where it was found, with no `left_at`, until it moves. It has moved if a report that isn't withdrawn is dated after `found_at`, or has it leaving that place at `found_at` exactly. Then its reports decide, as they do in every other case.

On four cores, a case of 40,000 animals was current 2 s after its last report. One of 500,000 animals on 2,000 properties took 8 to 25 s, and about 550 MB.

## Limits that an officer should know

- **Urgency counts only links and time.** It takes no account of the disease, the size of a herd or how long a contact lasted.
- **An empty truck or yard passes nothing on.** Animals are linked only if they were there together. For a disease that lingers in a place, such as foot-and-mouth, the list will be too short.
- **A missing report is filled in toward more visits.** An animal is taken to have been at a place for as long as it could have been, so some visits will be needless, and a late report can take a property off the list. A place where the animal was never reported or found can't be filled in.
- **One tag is one animal.** A replacement tag, or a tag's printed number in place of its electronic one, counts as another animal and breaks the chain.
- **Keepers are trusted.** They can report any tag at their own places, so a mistyped tag can end that animal's stay on someone else's property until the report is withdrawn. A farmer who falsely reports a neighbour's tag could tell from their own notice that the animal is traced. Every report stays on record, even once it's withdrawn. The database keeps who made it, though no route shows that.

## What's proved, and what's tested

**Proved,** of the search, whenever it finishes and the database gives it the stays that it asks for:
- Every chain runs forward in time from the sick animal, and each link is an instant at which both animals were at that place.
- No animal that a chain reaches is missed, nor any place that it then went to, and none could have been reached earlier than the time given.

**Proved,** of the steps before and after it:
- An animal has a stay wherever and whenever it was reported, whatever other reports say.
- Each place that the search finds is ranked no later, and no less urgently, than its animals call for, and the ranking has the most urgent first.

**Only tested:**
- Against slow models: how long stays last when reports are missing, the backward trace (the same search with time reversed), counting links, the urgency table, and counting each animal once. The database also refuses to list an animal twice in a case.
- Against a model, on drawn reports, withdrawals and cases: where each animal is listed, the sick one included, and that opening a case changes no other.
- On the whole server: all the SQL and the replies, late and withdrawn reports, races, crashes and lost replies, and a large outbreak on two copies.
- That farmers never see another property's name. Every route is tried as another farmer, and keepers' replies are compared with and without another property being traced.
