// Starts the real server beside a database of its own, on a simulated network and clock, and signs
// in to it. The other files in this folder test the routes that way.
import json
import keys { FakeKeys }
import sql
import server/db { Schema }
import server/scenarios { TestClient, as_user }
import server/test_db
import /src/access { Role }
import /src/database { Migrations }
import /src/main

pub const admin_token: Str = "the admin's token for tests"

// The test database accepts any client, so its password is empty.
pub fn fake_keys() -> FakeKeys {
  FakeKeys.with_keys([("DATABASE_URL", "".bytes), ("ADMIN_TOKEN", admin_token.bytes)])
}

// The database is empty.
pub fn with_server(scene: fn()) { test_db.run(main.main, Migrations.steps, scene) }

// The server knows oak, with 10 mm of bark.
pub fn with_mill(scene: fn()) {
  with_server(() => {
    set_bark("oak", 10)
    scene()
  })
}

// The same, with these rows too. For the database of an earlier build, pass fewer migrations.
pub fn with_rows(inserts: [Sql], migrations: [db.Step] = Migrations.steps, scene: fn()) {
  oak: List<Sql> = ["insert into species values ('oak', 10)"]
  test_db.run(main.main, migrations, inserts: oak + inserts, scene)
}

pub fn set_bark(wood: Str, bark_mm: Int) {
  expect admin().put("/species/{wood}", json.object().put("bark_mm", bark_mm).finish()).status()
    == 204
}

// ## Callers

pub fn with_token(name: Str, token: Str) -> TestClient {
  as_user(name).with_header("authorization", "Bearer {token}")
}

pub fn admin() -> TestClient { with_token("admin", admin_token) }

pub fn new_token(account_id: Int) -> Text {
  admin().post("/accounts/{account_id}/token", "").text_at("token")
}

pub fn sign_in(name: Str, account_id: Int) -> TestClient { with_token(name, new_token(account_id)) }

pub fn add_account(name: Str, role: Role) -> TestClient {
  added = admin().post("/accounts", json.object().put("name", name).put("role", role).finish())
  sign_in(name, added.int_at("id"))
}
