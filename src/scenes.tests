// What the tests of the whole server share: its callers, and the requests that set a scene.
import json
import server/scenarios { Reply, TestClient, as_user }

pub const admin_token: Str = "the admin's token for tests"

fn with_token(name: Str, token: Str) -> TestClient {
  as_user(name).with_header("authorization", "Bearer {token}")
}

pub fn officer() -> TestClient { with_token("admin", admin_token) }

pub data Account { id: Int, client: TestClient }

pub fn add_account(name: Str, role: Str) -> Account {
  body = json.object().put("name", name).put("role", role).finish()
  id = officer().post("/accounts", body).int_at("id")
  token = officer().post("/accounts/{id}/token", "").text_at("token")
  Account { id, client: with_token(name, token) }
}

pub fn post_place(kind: Str, code: Str, name: Str, keeper_id: Int) -> Reply {
  body =
    json.object().put("kind", kind).put("code", code).put("name", name).put("keeper_id", keeper_id)
  officer().post("/places", body.finish())
}

pub data Site { id: Int, keeper: TestClient }

// Adds a place, with a keeper of its own.
pub fn add_site(name: Str, kind: Str = "property") -> Site {
  role = match kind {
    "property" => "farmer"
    "truck" => "carrier"
    else => "saleyard"
  }

  account = add_account("keeper of {name}", role)
  Site {
    id: post_place(kind, "PIC{account.id}", name, account.id).int_at("id"),
    keeper: account.client,
  }
}

// A time in the month before the scene begins.
pub fn feb(day: Int, hour: Int = 0) -> Text {
  "2027-02-{day.zero_pad(2)}T{hour.zero_pad(2)}:00:00.000Z"
}

pub fn Site.report(self, movement: Str, at: Str, tags: [Text]) -> Reply {
  body = json.object().put("movement", movement).put("at", at).put("tags", tags).finish()
  @keeper.post("/places/{@id}/reports", body)
}

pub fn Site.arrive(self, at: Str, tags: [Text]) {
  expect @report("arrived", at, tags).status() == 201
}

pub fn Site.leave(self, at: Str, tags: [Text]) { expect @report("left", at, tags).status() == 201 }
