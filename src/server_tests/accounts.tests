// Accounts, and their tokens.
import server/scenarios { TestClient, anonymous }
import /src/access
import /src/main { with_server }
import ./helpers/scenes { add_account, officer, with_token }

with main

test "only officers add accounts and hand out tokens, and a new token ends the last one" {
  with_server(() => {
    body = `{"name":"eve","role":"officer"}`
    expect anonymous().post("/accounts", body).status() == 401
    for role in ["farmer", "carrier", "saleyard"] {
      account = add_account(role, role)
      expect account.client.post("/accounts", body).status() == 403
      expect account.client.post("/accounts/1/token", "").status() == 403
    }

    vet = add_account("vet", "officer")
    expect vet.client.post("/accounts", body).status() == 201
    expect officer().post("/accounts/{vet.id}/token", "").status() == 201
    expect vet.client.post("/accounts", body).status() == 401
  })
}

test "the first officer isn't issued a token, since that couldn't end ADMIN_TOKEN" {
  with_server(() => {
    vet = add_account("vet", "officer")
    expect vet.client.post("/accounts/1/token", "").status() == 409
    expect officer().get("/cases").status() == 200
  })
}

// The first officer's account, and then one of each role.
type AccountId = Int where 1 <= it <= 5
type AccountIds = List<AccountId> where it.size <= 6

test "each account's newest token works, and no other does" (asked: AccountIds) {
  with_server(() => {
    var holders: List<(Int, TestClient)> = [(1, officer())]
    for role in access.Role.all {
      account = add_account(role.name, role.name)
      holders.push((account.id, account.client))
    }

    for id in asked {
      vet = holders.last_where(holder => holder.0 == 5) else panic("the last role is officer")
      reply = vet.1.post("/accounts/{id}/token", "")
      expect reply.status() == 201 or id == 1
      if reply.status() == 201 {
        holders.push((id, with_token("holder {holders.size}", reply.text_at("token"))))
      }
    }

    for n, (id, client) in holders {
      is_newest = holders[n + 1..].all(later => later.0 != id)
      expect client.get("/places").status() == if is_newest { 200 } else { 401 }
    }
  })
}
