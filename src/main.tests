// These tests run the real server beside an empty database, on a simulated network and clock.
import json
import keys { FakeKeys }
import tasks
import server/db { Schema }
import server/scenarios {
  Reply, TestClient, anonymous, as_user, becomes_true, day, kill, start, wait,
}
import server/test_db

with scenarios

const admin_token: Str = "the admin's token for tests"

// The test database accepts any client, so its password is empty.
with Keys, KeyChecks =
  FakeKeys.with_keys([("DATABASE_URL", "".bytes), ("ADMIN_TOKEN", admin_token.bytes)])

fn with_server(scene: fn()) { test_db.run(main, database.Migrations.steps, scene) }

fn with_token(name: Str, token: Str) -> TestClient {
  as_user(name).with_header("authorization", "Bearer {token}")
}

fn admin() -> TestClient { with_token("admin", admin_token) }

fn add_account(name: Str, role: Role) -> TestClient {
  id = admin()
    .post("/accounts", json.object().put("name", name).put("role", role).finish())
    .int_at("id")
  with_token(name, admin().post("/accounts/{id}/token", "").text_at("token"))
}

// ## Accounts and species

test "only an admin hands out tokens, and a new token ends the last one" {
  with_server(() => {
    ann = add_account("ann", each(Role.seller, Role.buyer, Role.sales))
    expect ann.get("/species").status() == 200 and anonymous().get("/species").status() == 401
    expect ann.post("/accounts", `{"name":"bo","role":"admin"}`).status() == 403
    expect ann.post("/accounts/1/token", "").status() == 403
    expect admin().post("/accounts/2/token", "").status() == 201
    expect ann.get("/species").status() == 401
  })
}

test "an admin sets the bark of a species, and may correct it" {
  with_server(() => {
    expect admin().put("/species/oak", `{"bark_mm":15}`).status() == 204
    expect admin().put("/species/oak", `{"bark_mm":12}`).status() == 204
    expect admin().put("/species/oak", `{"bark_mm":-1}`).status() == 400
    expect add_account("sal", :sales).put("/species/oak", `{"bark_mm":0}`).status() == 403
    expect add_account("ann", :seller).get("/species").json_at("items")
      == `[{"name":"oak","bark_mm":12}]`
  })
}
