// Tells farmers which of their own properties need a visit. This is all that they see of a case.
import format
import json { Json }
import server/db { Page, Tx }
import server/http
import server/owned
import server/verbs { Verbs }
import ./access { Notice, User }

pub fn add_routes(edit router: http.Router<Text>) { router.query("GET /notices", list_notices) }

// Both come from one snapshot, or a trace that was saved in between could vouch for an old page.
data Notices is Json { page: format.Flat<Page<Notice>>, is_current: Bool }

fn list_notices(user: User, edit tx: Tx, paging: owned.Wanted<1000>) -> Notices {
  claim if succeeds {
    every notice in result.page.value.items { access.may_see(user, notice.keeper_id) }
  }

  page = tx.page<Notice>(access.notices(user), "place_id", paging.page())
  access.check_keepers(user, page.items.map(notice => notice.keeper_id))
  Notices { page: format.Flat(page), is_current: access.are_cases_current(edit tx) }
}
