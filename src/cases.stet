// An officer opens a case when a sick animal is found, and reads its list of properties to visit.
// revisions.stet keeps that list up to date until the case is closed.
import error
import json { Json }
import sql { Row }
import server/db { Page, Tx }
import server/http { Created }
import server/owned
import server/row
import server/verbs { Verbs }
import ./access { Officer }
import ./codes { Code }
import ./times
import ./tracing { Urgency }
import ./vets { Status }

pub fn add_routes(edit router: http.Router<Text>) {
  router.change("POST /cases", open_case)
  router.read("GET /cases", list_cases)
  router.with(http.Options { cpu: 2s }, group => group.query("GET /cases/:id", show_case))
  router.change("POST /cases/:id/close", close_case)
}

// `place_id` is where the animal was found. `tracing.SickAnimal` explains the times.
data NewCase is Json {
  tag: Code,
  place_id: Int,
  sources_from: Moment,
  infectious_from: Moment,
  found_at: Moment,
}

data Opened is Json, Row { id: Int, is_tag_reported: Bool }

fn open_case(officer: Officer, edit tx: Tx, new: NewCase) -> Created<Opened> {
  // It makes just one write, and has no way to write a report, a stay or any case's list.
  claim never uses db.Db.write except [db.Tx.execute_one]
  claim db.Tx.execute_one.calls.size <= 1
  claim never uses access.reports
  claim never uses access.results

  times.check_past("sources_from", new.sources_from)
  times.check_past("found_at", new.found_at)
  if not (new.sources_from <= new.infectious_from <= new.found_at) {
    fail error.bad_request("sources_from, infectious_from and found_at must be in that order")
  }

  if tx.one<Int>("select id from {access.all_places(officer)} where id = {new.place_id}") is none {
    fail error.bad_request("place_id must be a registered place")
  }

  id = row.required(tx.execute_one<Int>("""
    insert into {access.cases(officer)} (tag, place_id, sources_from, infectious_from, found_at)
    values ({new.tag}, {new.place_id}, {new.sources_from}, {new.infectious_from}, {new.found_at})
    returning id
    """))

  Created(row.required(tx.find<Opened>(cases(officer), id)))
}

data Case is Json, Row {
  id: Int,
  tag: Text,
  is_tag_reported: Bool,  // If it's false, the animal is homebred or the tag was mistyped.
  place_id: Int,
  sources_from: Moment,
  infectious_from: Moment,
  found_at: Moment,
  closed_at: Moment?,
  revision: Int,
  is_current: Bool,
  traced_at: Moment?,
  animals: Int,
}

// With `exists` in place of the order and the limit, Postgres may read every mention of any tag.
fn cases(officer: Officer) -> sql.Rows<Case> {
  """
    select trace_case.*, progress.is_current, (
      select report_id from {access.mentions_in_force(officer)}
      where mention.tag = trace_case.tag order by report_id limit 1) is not null as is_tag_reported
    from {access.cases(officer)} join {access.progress()} progress on progress.case_id = trace_case.id
    """
}

pub data Standing is Json { is_current: Bool, traced_at: Moment? }

// Read it in the same snapshot as whatever it vouches for.
pub fn standing(edit tx: Tx, officer: Officer, id: Int) -> Standing {
  case = error.found(tx.find<Case>(cases(officer), id))
  Standing { is_current: case.is_current, traced_at: case.traced_at }
}

fn list_cases(officer: Officer, paging: owned.Wanted<1000>) -> Page<Case> {
  db.page<Case>(cases(officer), "id", paging.page())
}

data Property is Json, Row {
  place_id: Int,
  code: Text,
  name: Text,
  urgency: Urgency,
  status: Status,
  earliest_contact: Moment,
  exposed_from: Moment?,
  source_from: Moment?,
  animals: Int,
  added_in_revision: Int,
}

// The list isn't paged, since a revision between two pages could hide a property.
data CaseAndList is Json { case: Case, properties: List<Property> }

fn show_case(officer: Officer, edit tx: Tx, id: Int) -> CaseAndList {
  case = error.found(tx.find<Case>(cases(officer), id))
  properties = tx.all<Property>("""
    select listing.*, place.code, place.name
    from {access.listings(officer)} join {access.all_places(officer)} on place.id = listing.place_id
    where case_id = {id} order by rank
    """)

  CaseAndList { case, properties }
}

fn close_case(officer: Officer, edit tx: Tx, id: Int) {
  access.lock_case(edit tx, officer, id)
  tx.must_change(
    "update {access.cases(officer)} set closed_at = coalesce(closed_at, now()) where id = {id}"
  )
}
