// What the tests of the whole server share: its callers, and the requests that set a scene.
import json
import server/scenarios { TestClient, as_user }

pub const admin_token: Str = "the admin's token for tests"

fn with_token(name: Str, token: Str) -> TestClient {
  as_user(name).with_header("authorization", "Bearer {token}")
}

pub fn officer() -> TestClient { with_token("admin", admin_token) }

pub data Account { id: Int, client: TestClient }

pub fn add_account(name: Str, role: Str) -> Account {
  body = json.object().put("name", name).put("role", role).finish()
  id = officer().post("/accounts", body).int_at("id")
  token = officer().post("/accounts/{id}/token", "").text_at("token")
  Account { id, client: with_token(name, token) }
}
