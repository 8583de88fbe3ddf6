// These tests run the real server beside an empty database, on a simulated network and clock.
import json
import keys { FakeKeys }
import tasks
import tasks
import server/access_test { Customer }
import server/db { Schema }
import server/scenarios {
  Reply, TestClient, anonymous, as_user, becomes_true, day, kill, start, wait,
}
import server/test_db

with scenarios

const admin_token: Str = "the admin's token for tests"

// The test database accepts any client, so its password is empty.
with Keys, KeyChecks =
  FakeKeys.with_keys([("DATABASE_URL", "".bytes), ("ADMIN_TOKEN", admin_token.bytes)])

fn with_server(scene: fn()) { test_db.run(main, database.Migrations.steps, scene) }

// A server that knows oak, with 10 mm of bark.
fn with_mill(scene: fn()) {
  with_server(() => {
    expect admin().put("/species/oak", `{"bark_mm":10}`).status() == 204
    scene()
  })
}

fn with_token(name: Str, token: Str) -> TestClient {
  as_user(name).with_header("authorization", "Bearer {token}")
}

fn admin() -> TestClient { with_token("admin", admin_token) }

fn add_account(name: Str, role: Role) -> TestClient {
  id = admin()
    .post("/accounts", json.object().put("name", name).put("role", role).finish())
    .int_at("id")
  with_token(name, admin().post("/accounts/{id}/token", "").text_at("token"))
}

// ## Accounts and species

test "only an admin hands out tokens, and a new token ends the last one" {
  with_server(() => {
    ann = add_account("ann", each(Role.seller, Role.buyer, Role.sales))
    expect ann.get("/species").status() == 200 and anonymous().get("/species").status() == 401
    expect ann.post("/accounts", `{"name":"bo","role":"admin"}`).status() == 403
    expect ann.post("/accounts/1/token", "").status() == 403
    expect admin().post("/accounts/2/token", "").status() == 201
    expect ann.get("/species").status() == 401
  })
}

test "an admin sets the bark of a species, and may correct it" {
  with_server(() => {
    expect admin().put("/species/oak", `{"bark_mm":15}`).status() == 204
    expect admin().put("/species/oak", `{"bark_mm":12}`).status() == 204
    expect admin().put("/species/oak", `{"bark_mm":-1}`).status() == 400
    expect add_account("sal", :sales).put("/species/oak", `{"bark_mm":0}`).status() == 403
    expect add_account("ann", :seller).get("/species").json_at("items")
      == `[{"name":"oak","bark_mm":12}]`
  })
}

// ## Lots

fn log_json(
  length_mm: Int = 4_000,
  large_end_mm: Int = 320,
  small_end_mm: Int = 280,
  grade: Str = "B",
  wood: Str = "oak",
) -> Text {
  json.object()
    .put("species", wood)
    .put("grade", grade)
    .put("length_mm", length_mm)
    .put("large_end_mm", large_end_mm)
    .put("small_end_mm", small_end_mm)
    .finish()
}

fn offer(seller: TestClient, price: Str, logs: [Text], name: Str = "Lot") -> Reply {
  seller.post(
    "/lots",
    "\{\"name\":{json.quote(name)},\"price\":{price},\"logs\":[{logs.join(",")}]}",
  )
}

test "a seller offers a lot, changes its price and withdraws it" {
  with_mill(() => {
    ann = add_account("ann", :seller)
    logs = [log_json(5_000), log_json(3_000, grade: "A")]
    id = offer(ann, "900", logs).int_at("id")
    expect ann.put("/lots/{id}/price", `{"price":850.50}`).status() == 204

    kill()
    start([])
    expect ann.get("/lots/{id}").json_at("price") == "850.50"
    expect ann.get("/lots/{id}").json_at("logs") == "[{logs.join(",")}]"
    expect ann.delete("/lots/{id}").status() == 204
    expect ann.get("/lots/{id}").status() == 404
    expect test_db.rows("select * from log").is_empty()
  })
}

test "a lot that makes no sense is refused whole" {
  with_mill(() => {
    ann = add_account("ann", :seller)
    for bad in [
      log_json(large_end_mm: 279),
      log_json(4),
      log_json(grade: "E"),
      log_json(wood: "Oak"),
    ] {
      expect offer(ann, "900", [log_json(), bad]).status() == 400
    }

    for price in ["0", "-5", "1.005"] { expect offer(ann, price, [log_json()]).status() == 400 }
    expect offer(ann, "900", []).status() == 400
    expect ann.get("/lots").int_at("items.size") == 0
  })
}

test "staff see every lot and may remove one, and a seller only their own" {
  with_mill(() => {
    (ann, bo, buyer) =
      (add_account("ann", :seller), add_account("bo", :seller), add_account("bea", :buyer))
    id = offer(ann, "900", [log_json()]).int_at("id")
    expect bo.get("/lots").int_at("items.size") == 0
    expect bo.get("/lots/{id}").status() == 404 and bo.delete("/lots/{id}").status() == 404
    expect bo.put("/lots/{id}/price", `{"price":1}`).status() == 404

    expect buyer.get("/lots").int_at("items.size") == 1
    expect buyer.get("/lots/{id}").int_at("logs.size") == 1
    expect buyer.put("/lots/{id}/price", `{"price":1}`).status() == 403
    expect offer(buyer, "900", [log_json()]).status() == 403
    expect buyer.delete("/lots/{id}").status() == 204
  })
}

test "when three offers race for a seller's last place, one gets it" {
  with_mill(() => {
    ann = add_account("ann", :seller)
    for _ in 0..49 { expect offer(ann, "900", [log_json()]).status() == 201 }
    statuses = tasks.map_index(3, _ => offer(ann, "900", [log_json()]).status())
    expect statuses.sorted() == [201, 409, 409]
  })
}

test "a retry doesn't offer a lot twice, even if a reply is lost" {
  with_mill(() => {
    ann = add_account("ann", :seller).with_header("idempotency-key", "k")
    _ = simulate(only: [:lost_reply], () => offer(ann, "900", [log_json()]))
    expect offer(ann, "900", [log_json()]).status() == 201
    expect ann.get("/lots").int_at("items.size") == 1
  })
}

// ## Access

fn set_up_seller(name: Str) -> Customer {
  seller = add_account(name, :seller)
  for _ in 0..2 { _ = offer(seller, "900", [log_json()], name) }
  _ = seller.get("/lots?after={seller.get("/lots?limit=1").text_at("next")}")
  Customer { people: [seller], staff: [admin()], staff_only: ["/accounts/*", "PUT /species/:name"] }
}

// This finds each route by itself, and fails if one seller can see or change another's data.
test "each route keeps sellers apart" {
  set_time_limit(5m)
  access_test.run(with_mill, set_up_seller, [:shared("GET /species")])
}
