// Officers register properties, trucks and saleyards, each with the account that reports for it.
import error
import json { Json }
import sql { Row }
import server/db { Page, Tx }
import server/http { Created }
import server/owned
import server/row
import server/row_ids { Id }
import server/verbs { Verbs }
import ./access { Officer, Places, Role, User }
import ./codes { Code }

pub fn add_routes(edit router: http.Router<Text>) {
  router.change("POST /places", add_place)
  router.change("POST /places/:id/keeper", hand_over)
  router.read("GET /places", list_places)
}

pub table Kind | keeper: Role {
  property     | :farmer
  truck        | :carrier
  saleyard     | :saleyard
}

pub Kind is Json
pub Kind is Row

type Name = Text where 1 <= it.char_count() <= 100

// `code` is a Property Identification Code, or a truck's registration.
data NewPlace is Json { kind: Kind, code: Code, name: Name, keeper_id: Int }
data Place is Json, Row { id: Id<Places>, kind: Kind, code: Text, name: Text, keeper_id: Int }

fn add_place(officer: Officer, edit tx: Tx, new: NewPlace) -> Created<Place> {
  check_keeper(edit tx, officer, new.kind, new.keeper_id)
  added = tx.execute_one<Place>("""
    insert into {access.all_places(officer)} (kind, code, name, keeper_id)
    values ({new.kind}, {new.code}, {new.name}, {new.keeper_id})
    on conflict (code) do nothing returning *
    """)
  Created(added else fail error.conflict(code: "code_taken"))
}

data Handover is Json { keeper_id: Int }

// Who sees a place's notices and reports goes by its keeper, so nothing else has to change.
fn hand_over(officer: Officer, edit tx: Tx, id: Int, to: Handover) -> Place {
  places = access.all_places(officer)
  kind = error.found(tx.one<Kind>("select kind from {places} where id = {id}"))
  check_keeper(edit tx, officer, kind, to.keeper_id)
  access.lock_keeper(edit tx, officer, id)
  row.required(
    tx.execute_one<Place>(
      "update {places} set keeper_id = {to.keeper_id} where id = {id} returning *"
    )
  )
}

fn check_keeper(edit tx: Tx, officer: Officer, kind: Kind, keeper_id: Int) {
  role = tx.one<Role>("select role from {access.accounts(officer)} where id = {keeper_id}")
  if role != kind.keeper {
    fail error.bad_request("keeper_id must be an account whose role suits this kind of place")
  }
}

fn list_places(user: User, paging: owned.Wanted<1000>) -> Page<Place> {
  claim if succeeds {
    every place in result.items { access.may_see(user, place.keeper_id) }
  }

  page = db.page<Place>(access.places(user), "id", paging.page())
  access.check_keepers(user, page.items.map(place => place.keeper_id))
  page
}
