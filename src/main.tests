// These tests run the real server beside an empty database, on a simulated network and clock. The
// clock starts on 2027-03-01, just after 09:00 UTC.
import keys { FakeKeys }
import server/db { Schema }
import server/scenarios { anonymous }
import server/test_db
import ./scenes { add_account, admin_token, officer }

with scenarios

// The test database accepts any client, so its password is empty.
with Keys, KeyChecks =
  FakeKeys.with_keys([("DATABASE_URL", "".bytes), ("ADMIN_TOKEN", admin_token.bytes)])

fn with_server(scene: fn()) { test_db.run(main, database.Migrations.steps, scene) }

// ## Accounts

test "only officers add accounts and hand out tokens, and a new token ends the last one" {
  with_server(() => {
    body = `{"name":"eve","role":"officer"}`
    expect anonymous().post("/accounts", body).status() == 401
    for role in ["farmer", "carrier", "saleyard"] {
      account = add_account(role, role)
      expect account.client.post("/accounts", body).status() == 403
      expect account.client.post("/accounts/1/token", "").status() == 403
    }

    vet = add_account("vet", "officer")
    expect vet.client.post("/accounts", body).status() == 201
    expect officer().post("/accounts/{vet.id}/token", "").status() == 201
    expect vet.client.post("/accounts", body).status() == 401
  })
}
