// These tests run the real server beside an empty database, on a simulated network and clock. The
// clock starts on 2027-03-01, just after 09:00 UTC.
import keys { FakeKeys }
import server/db { Schema }
import server/scenarios { anonymous }
import server/test_db
import ./scenes { add_account, add_site, admin_token, officer, post_place }

with scenarios

// The test database accepts any client, so its password is empty.
with Keys, KeyChecks =
  FakeKeys.with_keys([("DATABASE_URL", "".bytes), ("ADMIN_TOKEN", admin_token.bytes)])

fn with_server(scene: fn()) { test_db.run(main, database.Migrations.steps, scene) }

// ## Accounts

test "only officers add accounts and hand out tokens, and a new token ends the last one" {
  with_server(() => {
    body = `{"name":"eve","role":"officer"}`
    expect anonymous().post("/accounts", body).status() == 401
    for role in ["farmer", "carrier", "saleyard"] {
      account = add_account(role, role)
      expect account.client.post("/accounts", body).status() == 403
      expect account.client.post("/accounts/1/token", "").status() == 403
    }

    vet = add_account("vet", "officer")
    expect vet.client.post("/accounts", body).status() == 201
    expect officer().post("/accounts/{vet.id}/token", "").status() == 201
    expect vet.client.post("/accounts", body).status() == 401
  })
}

// ## Places

test "an officer sees every place, and a keeper only their own" {
  with_server(() => {
    (_, truck) = (add_site("Wattle Downs"), add_site("Road train", "truck"))
    expect officer().get("/places").int_at("items.size") == 2
    own = truck.keeper.get("/places")
    expect own.int_at("items.size") == 1 and own.text_at("items.0.name") == "Road train"
  })
}

test "a place needs a keeper of the right role, and a code of its own" {
  with_server(() => {
    farmer = add_account("ann", "farmer")
    expect post_place("truck", "T1", "Ute", farmer.id).status() == 400
    expect post_place("property", "P1", "Home", 99).status() == 400
    expect post_place("property", "qabc 1234", "Home", farmer.id).text_at("code") == "QABC1234"
    expect post_place("property", "QABC1234", "Other", farmer.id).status() == 409
  })
}
