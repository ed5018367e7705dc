// Keepers report animals arriving at their places and leaving them. An officer may report for any
// place.
import error
import json { Json }
import sql { Row }
import server/db { Page, Tx }
import server/http { Created }
import server/owned
import server/row
import server/verbs { Verbs }
import ./access { User }
import ./codes { Tags }
import ./register
import ./stays { Movement }
import ./times

pub fn add_routes(edit router: http.Router<Text>) {
  router.with(http.Options { max_body: 256 << 10, cpu: 2s }, group => {
    group.query("GET /places/:place_id/reports", list_reports)

    // These take as long as their animals' histories call for, and a withdrawal can't be split.
    group.with(http.Options { time_limit: 10m }, changes => {
      changes.change("POST /places/:place_id/reports", add_report)
      changes.change("DELETE /reports/:id", withdraw_report)
    })
  })
}

data NewReport is Json { movement: Movement, at: Moment, tags: Tags }
data Added is Json { id: Int, animals: Int }

fn add_report(user: User, edit tx: Tx, place_id: Int, new: NewReport) -> Created<Added> {
  access.hold_keeper(edit tx, place_id)
  check_place(edit tx, user, place_id)
  times.check_past("at", new.at)

  tags = codes.distinct(new.tags)
  id = row.required(tx.execute_one<Int>("""
    insert into {access.reports(user)} (place_id, movement, at, tags, reported_by)
    values ({place_id}, {new.movement}, {new.at}, {tags}::text[], {access.account_id(user)})
    returning id
    """))

  register.add(edit tx, id, tags)
  Created(Added { id, animals: tags.size })
}

data Report is Json, Row {
  id: Int,
  movement: Movement,
  at: Moment,
  tags: List<Text>,
  reported_at: Moment,
  reported_by: Int,
  withdrawn_at: Moment?,
  withdrawn_by: Int?,  // The earliest withdrawals don't have it.
}

fn list_reports(user: User, edit tx: Tx, place_id: Int, paging: owned.Wanted<50>) -> Page<Report> {
  check_place(edit tx, user, place_id)
  tx.page<Report>(access.reports(user).where("place_id = {place_id}"), "id", paging.page())
}

data Mistake is Row { place_id: Int, reported_by: Int, tags: List<Text> }

// A mistaken report stays on record, but no longer counts. A keeper may withdraw only their own, or
// they could undo an officer's and take their property off a list.
fn withdraw_report(user: User, edit tx: Tx, id: Int) {
  in_force = access.reports(user).where("withdrawn_at is null")
  report = error.found(tx.one<Mistake>("select * from {in_force} where id = {id}"))
  access.hold_keeper(edit tx, report.place_id)
  check_place(edit tx, user, report.place_id)

  caller_id = access.account_id(user)
  if user.staff is none and report.reported_by != caller_id { fail error.forbidden() }

  tx.must_change(
    "update {in_force} set withdrawn_at = now(), withdrawn_by = {caller_id} where id = {id}"
  )
  register.revise(edit tx, report.tags)
}

// Someone else's place gets 404, as if it didn't exist.
fn check_place(edit tx: Tx, user: User, place_id: Int) {
  _ = error.found(tx.one<Int>("select id from {access.places(user)} where id = {place_id}"))
}
