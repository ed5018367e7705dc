// Who is calling, and which rows they may reach. A statement takes each table from one of these
// functions, so a handler can't forget whose rows they are.

import error
import json { Json }
import keys
import sql { Row }
import server/auth
import server/db { Tx }
import server/http { MaybeStaff, Staff }
import server/row
import server/row_ids
import server/tables
import ./places { Kind }
import ./tracing { Urgency }

// ## Callers

pub type User = MaybeStaff<Text>
pub type Officer = Staff<Text>

// In order of rank, since the library knows a role by its number.
pub type Role = farmer | carrier | saleyard | officer
pub Role is Json
pub Role is Row

// The first migration adds this account, which is an officer's.
pub const admin_id = 1

data TokenOwner is Row { id: Int, role: Role }

// The admin's token is a setting. Every other is stored, as its hash.
pub fn sign_in(request: http.SignInRequest, admin_token: keys.Key) -> auth.SignIn<Text> {
  proof = auth.verify_key("ADMIN_TOKEN", request.bearer(), admin_token) catch e {
    return auth.key_unavailable(e)
  }

  if proof is not none {
    return auth.by_proof_lookup(proof, _ => :found("{admin_id}", Int(Role.officer)))
  }

  auth.by_hash(request.bearer(), hash => {
    owner = Accounts.whole().find_by_token<TokenOwner>("token_hash", hash) else return :unknown
    :found("{owner.id}", Int(owner.role))
  })
}

pub fn account_id(user: User) -> Int { number_of(user.caller.id) }

pub fn officer_id(officer: Officer) -> Int { number_of(officer.id) }

fn number_of(id: Str) -> Int {
  id.to_int() else panic("sign_in only gives out account numbers")
}

// ## Accounts

pub type Accounts {}
Accounts is tables.Shared { name = "account" }

pub fn accounts(_: Officer) -> sql.Writable<Accounts, sql.Everyone> { Accounts.rows() }

// ## Places

pub type Places {}
Places is tables.Shared { name = "place" }

pub Places is row_ids.Table {
  Key = Int
  fn column() -> row_ids.Column { Places.whole().ids_in("id") }
}

pub fn all_places(_: Officer) -> sql.Writable<Places, sql.Everyone> { Places.rows() }

// An officer reaches every place, and anyone else only those that they keep. All else that a keeper
// can see is narrowed by this.
pub fn places(user: User) -> sql.Rows<Places> {
  if user.staff is not none { return Places.rows().read_only() }
  Places.rows().where("keeper_id = {account_id(user)}").read_only()
}

// `places` keeps other keepers' places out of a reply by SQL, which no proof sees. So a route that
// names places checks their keepers again here, and fails if one has slipped through.
pub fn check_keepers(user: User, keeper_ids: [Int]) {
  claim succeeds == every keeper_id in keeper_ids { may_see(user, keeper_id) }

  if user.staff is none and keeper_ids.any(keeper_id => keeper_id != account_id(user)) {
    fail error.other("a reply would have named another keeper's place")
  }
}

pub spec fn may_see(user: User, keeper_id: Int) -> Bool {
  user.staff is not none or user.caller.id.to_int() == keeper_id
}

// ## Handovers

// Call this before checking whose a place is, if you'll then write for it. A handover waits for the
// commit, so nothing of the seller's is saved after it. It isn't a lock on the row, since later
// `for share` locks pass a waiting update, and a stream of reports could hold a handover off.
pub fn hold_keeper(edit tx: Tx, place_id: Int) {
  tx.execute("select pg_advisory_xact_lock_shared(hashtextextended('keeper', {place_id}))")
}

// A handover takes this, and so waits for every `hold_keeper` on that place.
pub fn lock_keeper(edit tx: Tx, _: Officer, place_id: Int) {
  tx.execute("select pg_advisory_xact_lock(hashtextextended('keeper', {place_id}))")
}

// ## Reports

pub type Reports {}

Reports is tables.Shared {
  name = "report"
  fixed = ["place_id", "movement", "at", "tags", "reported_by"]
}

pub fn reports(user: User) -> sql.Writable<Reports, sql.Everyone> {
  Reports.rows().restrict_to("place_id in (select id from {places(user)})")
}

// ## The register

pub type Animals {}
Animals is tables.Shared { name = "animal" }

pub type Mentions {}
Mentions is tables.Shared { name = "mention" }

pub type Stays {}
Stays is tables.Shared { name = "stay" }

pub type LastPlaces {}
LastPlaces is tables.Shared { name = "last_place" }

pub type Edition {}
Edition is tables.Shared { name = "edition" }

pub fn edition() -> sql.Rows<Edition> { Edition.rows().read_only() }

pub fn last_places(_: Officer) -> sql.Rows<LastPlaces> { LastPlaces.rows().read_only() }

// Each tag that a report in force names.
pub fn mentions_in_force(_: Officer) -> sql.Rows<Mentions> {
  Mentions.rows()
    .where(
      "(select withdrawn_at is null from {Reports.rows()} where report.id = mention.report_id)"
    )
    .read_only()
}

// A keeper's report reaches the register, so that isn't given any place's name or code.
pub data PlaceKind is Row { id: Int, is_property: Bool }

pub data Register {
  places: sql.Rows<PlaceKind>,
  reports: sql.Rows<Reports>,
  mentions: sql.Rows<Mentions>,
  stays: sql.Rows<Stays>,
}

// Everyone's rows, with no caller. package.stet lets only register.stet call this, or the next.
pub fn register() -> Register {
  Register {
    places: "select id, kind = 'property' as is_property from {Places.rows()}",
    reports: Reports.rows().read_only(),
    mentions: Mentions.rows().read_only(),
    stays: Stays.rows().read_only(),
  }
}

pub data RegisterToWrite {
  animals: sql.Writable<Animals, sql.Everyone>,
  mentions: sql.Writable<Mentions, sql.Everyone>,
  stays: sql.Writable<Stays, sql.Everyone>,
  last_places: sql.Writable<LastPlaces, sql.Everyone>,
}

pub fn register_to_write() -> RegisterToWrite {
  RegisterToWrite {
    animals: Animals.rows(),
    mentions: Mentions.rows(),
    stays: Stays.rows(),
    last_places: LastPlaces.rows(),
  }
}

// ## Cases

pub type Cases {}
Cases is tables.Shared { name = "trace_case" }

pub type Listings {}
Listings is tables.Shared { name = "listing" }

pub type TracedAnimals {}
TracedAnimals is tables.Shared { name = "traced_animal" }

pub fn cases(_: Officer) -> sql.Writable<Cases, sql.Everyone> { Cases.rows() }

// A case's visits, their withdrawals and its closing take turns, so none is saved once it's closed.
// It isn't a lock on the row, which is held for seconds while a large trace is saved.
pub fn lock_case(edit tx: Tx, _: Officer, case_id: Int) {
  tx.execute("select pg_advisory_xact_lock(hashtextextended('case', {case_id}))")
}

pub fn listings(_: Officer) -> sql.Rows<Listings> { Listings.rows().read_only() }

pub fn traced_animals(_: Officer) -> sql.Rows<TracedAnimals> { TracedAnimals.rows().read_only() }

pub data NoticeRow is Row {
  place_id: Int,
  name: Text,
  keeper_id: Int,
  urgency: Urgency,
  earliest_contact: Moment,
  contact_at: Moment?,
  contact_kind: Kind?,
  contact_keeper_id: Int?,
  contact_name: Text?,
}

// A property has one notice, however many open cases list it and haven't cleared it. Any property
// where a contact took place is traced too, so only those who may see it get its name.
pub fn notices(user: User) -> sql.Rows<NoticeRow> {
  """
    select notice.*, place.kind as contact_kind, place.keeper_id as contact_keeper_id,
      case when place.kind <> 'property' or place.id in (select id from {places(user)})
        then place.name end as contact_name
    from (
      select place.id as place_id, place.name, place.keeper_id,
        min(earliest_contact) as earliest_contact,
        (array_agg(urgency order by array_position({Urgency.all}::text[], urgency)))[1] as urgency,
        min(contact_at) as contact_at,
        (array_agg(contact_place_id order by contact_at nulls last, case_id))[1] as contact_place_id
      from {places(user)}
      join {Listings.rows()} on listing.place_id = place.id
      join {Cases.rows()} on trace_case.id = listing.case_id
      where trace_case.closed_at is null and listing.status <> 'cleared'
      group by place.id, place.name, place.keeper_id) as notice
    left join {Places.rows()} on place.id = notice.contact_place_id
    """
}

pub data Progress is Row { case_id: Int, visit_edition: Int, is_current: Bool }

// Each visit and each withdrawal adds one to its own case's `visit_edition`, and neither can be
// undone. So two snapshots with the same one have the same visits in force.
pub fn progress() -> sql.Rows<Progress> {
  """
    select trace_case.id as case_id, visits.number as visit_edition,
      traced_edition = edition.number and traced_visit_edition = visits.number as is_current
    from {Cases.rows()} cross join {edition()} cross join lateral (
      select count(*) + count(withdrawn_at) as number
      from {Visits.rows()} where visit.case_id = trace_case.id) as visits
    """
}

// It's the same for every caller, so it doesn't tell a keeper which cases concern them.
pub fn are_cases_current(edit tx: Tx) -> Bool {
  row.required(tx.one<Bool>("""
    select not exists (
      select from {Cases.rows()} join {progress()} progress on progress.case_id = trace_case.id
      where closed_at is null and not is_current)
    """))
}

pub data Results {
  cases: sql.Writable<Cases, sql.Everyone>,
  listings: sql.Writable<Listings, sql.Everyone>,
  animals: sql.Writable<TracedAnimals, sql.Everyone>,
}

// Every case's, with no caller. package.stet lets only revisions.stet and saved_traces.stet call
// this.
pub fn results() -> Results {
  Results { cases: Cases.rows(), listings: Listings.rows(), animals: TracedAnimals.rows() }
}

// ## Vets' visits

pub type Visits {}

Visits is tables.Shared {
  name = "visit"
  fixed = ["case_id", "place_id", "at", "result", "tags", "clear_before", "recorded_by"]
}

pub fn visits(_: Officer) -> sql.Writable<Visits, sql.Everyone> { Visits.rows() }

// With no caller. package.stet lets only case_traces.stet call this.
pub fn visits_in_force(case_id: Int) -> sql.Rows<Visits> {
  Visits.rows().where("case_id = {case_id} and withdrawn_at is null").read_only()
}
