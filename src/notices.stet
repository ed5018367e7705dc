// Tells farmers which of their own properties need a visit. This is all that they see of a case.
import server/db { Page }
import server/http
import server/owned
import server/verbs { Verbs }
import ./access { Notice, User }

pub fn add_routes(edit router: http.Router<Text>) { router.read("GET /notices", list_notices) }

fn list_notices(user: User, paging: owned.Wanted<1000>) -> Page<Notice> {
  db.page<Notice>(access.notices(user), "place_id", paging.page())
}
