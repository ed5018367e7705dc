// Officers record what vets found on a case's properties. vets.stet has what that does to its list.
import error
import json { Json }
import sql { Row }
import server/db { Page, Tx }
import server/http { Created }
import server/owned
import server/row
import server/verbs { Verbs }
import ./access { Officer }
import ./codes { Tags }
import ./times
import ./vets { Result }

pub fn add_routes(edit router: http.Router<Text>) {
  router.with(http.Options { max_body: 256 << 10, cpu: 2s }, group => {
    group.change("POST /cases/:id/visits", record_visit)
    group.query("GET /cases/:id/visits", list_visits)
    group.change("DELETE /visits/:id", withdraw_visit)
  })
}

data NewVisit is Json {
  place_id: Int,
  at: Moment,
  result: Result,
  tags: Tags,
  clear_before: Moment?,
}

data Recorded is Json, Row { id: Int }

fn record_visit(officer: Officer, edit tx: Tx, id: Int, new: NewVisit) -> Created<Recorded> {
  check_visit(edit tx, officer, new)
  access.lock_case(edit tx, officer, id)
  check_open(edit tx, officer, id)

  Created(row.required(tx.execute_one<Recorded>("""
    insert into {access.visits(officer)} (case_id, place_id, at, result, tags, clear_before, recorded_by)
    values ({id}, {new.place_id}, {new.at}, {new.result}, {codes.distinct(new.tags)}::text[],
      {new.clear_before}, {access.officer_id(officer)})
    returning id
    """)))
}

fn check_visit(edit tx: Tx, officer: Officer, new: NewVisit) {
  times.check_past("at", new.at)
  match (new.result, new.clear_before) {
    (:clear, some(before)) if before <= new.at => times.check_past("clear_before", before)
    (:clear, _) => fail error.bad_request("a clear visit needs a clear_before, no later than at")
    (:infected, some(_)) => fail error.bad_request("an infected visit can't have a clear_before")
    (:infected, none) => {}
  }

  properties = access.all_places(officer).where("kind = 'property'")
  if tx.one<Int>("select id from {properties} where id = {new.place_id}") is none {
    fail error.bad_request("place_id must be a registered property")
  }
}

data Record is Json, Row {
  id: Int,
  place_id: Int,
  at: Moment,
  result: Result,
  tags: List<Text>,
  clear_before: Moment?,
  recorded_by: Int,
  withdrawn_at: Moment?,
  withdrawn_by: Int?,
}

fn list_visits(officer: Officer, edit tx: Tx, id: Int, paging: owned.Wanted<50>) -> Page<Record> {
  _ = error.found(tx.one<Int>("select id from {access.cases(officer)} where id = {id}"))
  tx.page<Record>(access.visits(officer).where("case_id = {id}"), "id", paging.page())
}

// A mistaken visit stays on record, but no longer counts.
fn withdraw_visit(officer: Officer, edit tx: Tx, id: Int) {
  in_force = access.visits(officer).where("withdrawn_at is null")
  case_id = error.found(tx.one<Int>("select case_id from {in_force} where id = {id}"))
  access.lock_case(edit tx, officer, case_id)

  // This comes first, so that the second of two withdrawals gets 404 even if the case has closed.
  tx.must_change("""
    update {in_force} set withdrawn_at = now(), withdrawn_by = {access.officer_id(officer)}
    where id = {id}
    """)
  check_open(edit tx, officer, case_id)
}

fn check_open(edit tx: Tx, officer: Officer, case_id: Int) {
  is_open = error.found(
    tx.one<Bool>("select closed_at is null from {access.cases(officer)} where id = {case_id}")
  )
  if not is_open { fail error.conflict("the case is closed") }
}
