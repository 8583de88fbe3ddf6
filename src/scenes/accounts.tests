// Accounts and their tokens.
import keys { KeyChecks }
import sql
import server/scenarios { anonymous, start }
import /src/access { Role }
import ./mill {
  add_account, admin, admin_token, fake_keys, new_token, with_rows, with_server, with_token,
}

with scenarios
with Keys, KeyChecks = fake_keys()

test "only an admin hands out tokens, and a new token ends the last one" {
  with_server(() => {
    ann = add_account("ann", each(Role.seller, Role.buyer, Role.sales))
    expect ann.get("/species").status() == 200 and anonymous().get("/species").status() == 401
    expect ann.post("/accounts", `{"name":"bo","role":"admin"}`).status() == 403
    expect ann.post("/accounts/1/token", "").status() == 403
    expect admin().post("/accounts/2/token", "").status() == 201
    expect ann.get("/species").status() == 401
  })
}

test "the first admin isn't told that its token was replaced, since only ADMIN_TOKEN can do that" {
  with_server(() => {
    reply = admin().post("/accounts/1/token", "")
    expect reply.status() == 409 and reply.contains("ADMIN_TOKEN")
  })
}

test "a token that an earlier build stored for the first admin doesn't work" {
  inserts: List<Sql> = [
    "update account set token_hash = sha256(repeat('a', 64)::bytea)",
    "insert into account values (2, 'bo', 'admin', sha256(repeat('b', 64)::bytea))",
  ]
  with_rows(inserts, () => {
    expect with_token("first", "a".repeat(64)).get("/accounts").status() == 401
    expect with_token("bo", "b".repeat(64)).get("/accounts").status() == 200
  })
}

// Account 1 is the first admin, 2 is another admin and 3 is a seller.
test "however tokens are replaced, only each account's latest one works" {
  set_time_limit(120s)
  changes = [each(0..=3), each(0..=3)]  // an account's id, or 0 for the setting
  with_server(() => {
    var latest: Map<Int, Text> = Map.of_pairs([(1, admin_token)])
    for id, role in Map.of_pairs([(2, Role.admin), (3, Role.seller)]) {
      _ = add_account("ann", role)
      latest[id] = new_token(id)
    }

    var issued = latest.values()
    for i, id in changes {
      if id == 0 {
        latest[1] = "{admin_token}, number {i}"
        Keys.put("ADMIN_TOKEN", latest[1])
        start([])
      } else {
        reply = with_token("admin", latest[1]).post("/accounts/{id}/token", "")
        expect reply.status() == 201 or id == 1
        if reply.status() == 201 { latest[id] = reply.text_at("token") }
      }

      issued += latest.values()
      for token in issued {
        expect with_token("anyone", token).get("/species").status()
          == if latest.values().has(token) { 200 } else { 401 }
      }
    }
  })
}

test "staff can look up who a seller is, and other sellers can't" {
  with_server(() => {
    (ann, buyer) = (add_account("ann", :seller), add_account("bea", :buyer))
    expect buyer.get("/accounts").json_at("items.1") == `{"id":2,"name":"ann","role":"seller"}`
    expect ann.get("/accounts").status() == 403
  })
}
