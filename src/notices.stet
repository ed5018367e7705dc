// Tells farmers which of their own properties need a visit. This is all that they see of a case.
import server/db { Page }
import server/http
import server/owned
import server/verbs { Verbs }
import ./access { Notice, User }

pub fn add_routes(edit router: http.Router<Text>) { router.read("GET /notices", list_notices) }

fn list_notices(user: User, paging: owned.Wanted<1000>) -> Page<Notice> {
  claim if succeeds {
    every notice in result.items { access.may_see(user, notice.keeper_id) }
  }

  page = db.page<Notice>(access.notices(user), "place_id", paging.page())
  access.check_keepers(user, page.items.map(notice => notice.keeper_id))
  page
}
