// How long requests wait when each message to the database takes a millisecond.
import keys { KeyChecks }
import sql
import server/scenarios { Reply, set_peer }
import ./mill { add_account, admin, fake_keys, with_rows }
import ./requests { add_order, buy, deliver, line_json, lines_json, log_json, offer, order_json }

with scenarios
with Keys, KeyChecks = fake_keys()

// The test's clock only moves while something waits, so this is the time that the delay adds.
fn ms_with_delay(send: fn() -> Reply) -> (Int, Reply) {
  set_peer("sql", :slow(1ms), optional: true)  // The health check asks it nothing.
  since = scenarios.checkpoint()
  reply = send()
  ms = scenarios.checkpoint().at - since.at
  set_peer("sql", :ok)
  (ms, reply)
}

test "a millisecond to the database adds little to a ranking or a suggestion of 2,000 lots" {
  set_time_limit(5m)
  inserts: List<Sql> = [
    "insert into account (name, role) select 'ann', 'seller' from generate_series(1, 40)",
    """
      insert into lot (id, seller_id, name, price)
      select id, 2 + id % 40, 'Lot', 100 + id % 7 from generate_series(1, 2000) id
      """,
    "insert into log select id, 1, 'oak', 'b', 3000 + id * 2, 360, 280 from lot",
  ]
  with_rows(inserts, () => {
    _ = add_order([line_json(3)])
    for path in ["/ranking", "/suggestion?budget=100"] {
      near = admin().get(path)
      (ms, far) = ms_with_delay(() => admin().get(path))
      expect near.status() == 200 and far.body == near.body
      expect 0 < ms < 1_000
    }
  })
}

// Each request has 200 lots, logs, lines or counts to deal with, or a page of 100, so one that
// waited for the database once for each would take far longer. Statements that are sent together
// aren't counted. It finds the routes that read by itself.
test "no request waits on the database for each of its rows" {
  set_time_limit(5m)
  inserts: List<Sql> = [
    "insert into account (name, role) select 'ann', 'seller' from generate_series(1, 200)",
    "insert into lot (id, seller_id, name, price) select id - 1, id, 'Lot', 9 from account where id > 1",
    "insert into log select id, 1, 'oak', 'b', 3100, 360, 280 from lot",
    "insert into customer_order (customer) select 'Barn Builders' from lot",
    "insert into order_line select id, 1, 'oak', 'b', 150, 200, 2800 + id, 2 from customer_order",
    "insert into stock select 'oak', 'b', 150, 200, 2800 + id, 1 from customer_order",
  ]
  with_rows(inserts, () => {
    var slow = List<Text>()
    for (method, pattern) in scenarios.served_routes() {
      if method != "GET" { continue }
      path = "{pattern.replace(":id", "1")}?budget=9"
      _ = noting_if_slow(edit slow, pattern, () => admin().get(path))
    }

    seller = add_account("bo", :seller)
    lines = List.filled_by(200, i => line_json(1, 100, 100, 2_801 + i))
    sawn = List.filled_by(200, i => line_json(1 + i % 2, 100, 100, 2_801 + i, "A"))
    order = noting_if_slow(edit slow, "order", () => admin().post("/orders", order_json(lines)))
      .int_at("id")
    _ = noting_if_slow(edit slow, "amend", () => admin().put("/orders/{order}", order_json(lines)))
    logs = List.filled(200, log_json(3_100, 170, 170))
    lot = noting_if_slow(edit slow, "offer", () => offer(seller, "9", logs)).int_at("id")
    _ = noting_if_slow(edit slow, "buy", () => buy(admin(), lot, 9))
    _ = noting_if_slow(edit slow, "saw", () => admin().post("/lots/{lot}/sawn", lines_json(sawn)))
    _ = noting_if_slow(edit slow, "deliver", () => deliver(order))
    expect slow == []
  })
}

fn noting_if_slow(edit slow: List<Text>, name: Str, send: fn() -> Reply) -> Reply {
  (ms, reply) = ms_with_delay(send)
  expect reply.status() < 300
  if ms >= 400 { slow.push("{name}: {ms} ms") }
  reply
}
