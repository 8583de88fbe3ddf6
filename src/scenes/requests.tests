// Short ways to send the usual requests. Unless a test says otherwise, timber is oak of grade B,
// and a beam is the usual one, of 150 by 200 by 3,000 mm.
import json
import server/scenarios { Reply, TestClient }
import ./mill { add_account, admin, with_mill }
import ./replies { beams_supplied }

// ## Lots

pub fn log_json(
  length_mm: Int = 4_000,
  large_end_mm: Int = 320,
  small_end_mm: Int = 280,
  grade: Str = "B",
  wood: Str = "oak",
) -> Text {
  json.object()
    .put("species", wood)
    .put("grade", grade)
    .put("length_mm", length_mm)
    .put("large_end_mm", large_end_mm)
    .put("small_end_mm", small_end_mm)
    .finish()
}

// It gives two of the usual beam.
pub fn long_log(grade: Str = "B", wood: Str = "oak") -> Text {
  log_json(6_100, 360, 280, grade, wood)
}

pub fn offer(seller: TestClient, price: Str, logs: [Text], name: Str = "Lot") -> Reply {
  seller.post(
    "/lots",
    "\{\"name\":{json.quote(name)},\"price\":{price},\"logs\":[{logs.join(",")}]}",
  )
}

pub fn buy(buyer: TestClient, id: Int, price: Int) -> Reply {
  buyer.post("/lots/{id}/buy", json.object().put("price", price).finish())
}

pub fn mark_sawn(id: Int, body: Str = `{}`) -> Int {
  admin().post("/lots/{id}/sawn", body).status()
}

pub fn cancel(id: Int) -> Int { admin().post("/lots/{id}/cancel", "").status() }

// ## Orders and stock

pub fn line_json(
  quantity: Int,
  width_mm: Int = 150,
  height_mm: Int = 200,
  length_mm: Int = 3_000,
  grade: Str = "B",
  wood: Str = "oak",
) -> Text {
  beam = json.object()
    .put("species", wood)
    .put("grade", grade)
    .put("width_mm", width_mm)
    .put("height_mm", height_mm)
    .put("length_mm", length_mm)
  json.object().object("beam", beam).put("quantity", quantity).finish()
}

pub fn lines_json(lines: [Text]) -> Text { "\{\"lines\":[{lines.join(",")}]}" }

pub fn order_json(lines: [Text], customer: Str = "Barn Builders") -> Text {
  "\{\"customer\":{json.quote(customer)},\"lines\":[{lines.join(",")}]}"
}

pub fn add_order(lines: [Text]) -> Int { admin().post("/orders", order_json(lines)).int_at("id") }

pub fn close_order(id: Int) -> Int { admin().post("/orders/{id}/close", "").status() }

pub fn deliver(id: Int, client: TestClient = admin()) -> Reply {
  client.post("/orders/{id}/deliver", "")
}

pub fn set_stock(line: Str) { expect admin().put("/stock", line).status() == 204 }

// ## Starting points

pub data Offered { seller: TestClient, buyer: TestClient, order: Int, p: Int, q: Int, r: Int }

// A mill that has 5 of the usual beam on order and 1 in stock. P could give 1 of them, Q 4 and R 2.
pub fn with_three_lots(scene: fn(Offered)) {
  with_mill(() => {
    seller = add_account("ann", :seller)
    set_stock(line_json(1))
    scene(Offered {
      seller,
      buyer: add_account("bea", :buyer),
      order: add_order([line_json(5)]),
      p: offer(seller, "40", [log_json(3_100, 320, 300)], "P").int_at("id"),
      q: offer(seller, "200", [long_log(), long_log()], "Q").int_at("id"),
      r: offer(seller, "110", [long_log()], "R").int_at("id"),
    })
  })
}

// Returns the id of a lot that has been bought for two of the B beams that are lacking.
pub fn buy_long_log() -> Int {
  lot = offer(add_account("ann", :seller), "110", [long_log()]).int_at("id")
  expect beams_supplied(buy(admin(), lot, 110)) == 2
  lot
}
