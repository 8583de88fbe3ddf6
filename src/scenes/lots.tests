// Offering, listing, repricing and withdrawing lots.
import keys { KeyChecks }
import sql
import tasks
import server/scenarios { kill, start }
import server/test_db
import /src/database { Migrations }
import ./mill { add_account, admin, fake_keys, sign_in, with_mill, with_rows }
import ./replies { ranked_names }
import ./requests { add_order, line_json, log_json, offer }

with scenarios
with Keys, KeyChecks = fake_keys()

test "a seller offers a lot, changes its price and withdraws it" {
  with_mill(() => {
    ann = add_account("ann", :seller)
    logs = [log_json(5_000), log_json(3_000, grade: "A")]
    id = offer(ann, "900", logs).int_at("id")
    expect ann.put("/lots/{id}/price", `{"price":850.50}`).status() == 204

    kill()
    start([])
    expect ann.get("/lots/{id}").json_at("price") == "850.50"
    expect ann.get("/lots/{id}").json_at("logs") == "[{logs.join(",")}]"
    expect ann.delete("/lots/{id}").status() == 204
    expect ann.get("/lots/{id}").status() == 404
    expect test_db.rows("select * from log").is_empty()
  })
}

test "a lot that makes no sense is refused whole" {
  with_mill(() => {
    ann = add_account("ann", :seller)
    for bad in [
      log_json(large_end_mm: 279),
      log_json(4),
      log_json(grade: "E"),
      log_json(wood: "Oak"),
    ] {
      expect offer(ann, "900", [log_json(), bad]).status() == 400
    }

    for price in ["0", "-5", "1.005"] { expect offer(ann, price, [log_json()]).status() == 400 }
    expect offer(ann, "900", []).status() == 400
    expect ann.get("/lots").int_at("items.size") == 0
  })
}

test "staff see every lot and may remove one, and a seller only their own" {
  with_mill(() => {
    (ann, bo, buyer) =
      (add_account("ann", :seller), add_account("bo", :seller), add_account("bea", :buyer))
    id = offer(ann, "900", [log_json()]).int_at("id")
    expect bo.get("/lots").int_at("items.size") == 0
    expect bo.get("/lots/{id}").status() == 404 and bo.delete("/lots/{id}").status() == 404
    expect bo.put("/lots/{id}/price", `{"price":1}`).status() == 404

    expect buyer.get("/lots").int_at("items.size") == 1
    expect buyer.get("/lots/{id}").int_at("logs.size") == 1
    expect buyer.put("/lots/{id}/price", `{"price":1}`).status() == 403
    expect offer(buyer, "900", [log_json()]).status() == 403
    expect buyer.delete("/lots/{id}").status() == 204
  })
}

test "lots are listed oldest first, and the older of two equal buys ranks first" {
  with_mill(() => {
    (ann, bo) = (add_account("ann", :seller), add_account("bo", :seller))
    names = List.filled_by(8, i => "Lot {i}")
    for i, name in names {
      _ = offer(if i % 2 == 0 { ann } else { bo }, "9", [log_json()], name)
    }

    _ = add_order([line_json(1)])
    expect ranked_names(admin()) == names

    first = admin().get("/lots?limit=4")
    second = admin().get("/lots?after={first.text_at("next")}")
    for i in 0..4 {
      expect first.text_at("items.{i}.name") == names[i]
      expect second.text_at("items.{i}.name") == names[4 + i]
      expect bo.get("/lots").text_at("items.{i}.name") == names[2 * i + 1]
    }
  })
}

test "lots from before ids were random keep their ids and their order" {
  inserts: List<Sql> = [
    "insert into account (name, role) values ('ann', 'seller')",
    "insert into lot (seller_id, name, price) values (2, 'first', 9), (2, 'second', 9)",
  ]
  with_rows(inserts, Migrations.steps[..8], () => {
    ann = sign_in("ann", 2)
    expect offer(ann, "9", [log_json()], "third").int_at("id") > 3
    expect ann.get("/lots").json_at("items.1")
      == `{"id":2,"seller_id":2,"name":"second","price":9.00,"status":"offered"}`
    expect ranked_names(admin()) == ["first", "second", "third"]
  })
}

test "only an offered lot is ranked, repriced or withdrawn, and lots can be listed by status" {
  inserts: List<Sql> = [
    "insert into account (name, role) values ('ann', 'seller'), ('bo', 'seller')",
    """
      insert into lot (id, seller_id, name, price, status) values (1, 2, 'offered', 9, 'offered'),
        (2, 2, 'bought', 9, 'bought'), (3, 2, 'sawn', 9, 'sawn'), (4, 2, 'canceled', 9, 'canceled')
      """,
  ]
  with_rows(inserts, () => {
    ann = sign_in("ann", 2)
    bo = sign_in("bo", 3)
    for id in 2..=4 {
      expect ann.put("/lots/{id}/price", `{"price":9}`).status() == 409
      expect ann.delete("/lots/{id}").status() == 409
      expect admin().delete("/lots/{id}").status() == 409
      expect bo.put("/lots/{id}/price", `{"price":9}`).status() == 404
      expect bo.delete("/lots/{id}").status() == 404
    }

    expect ranked_names(admin()) == ["offered"]
    expect ann.get("/lots").int_at("items.size") == 4
    expect ann.get("/lots?status=sold").status() == 400
    for status in ["offered", "bought", "sawn", "canceled"] {
      page = ann.get("/lots?status={status}")
      expect page.int_at("items.size") == 1 and page.text_at("items.0.status") == status
      expect bo.get("/lots?status={status}").int_at("items.size") == 0
    }
  })
}

test "when three offers race for a seller's last place, one gets it" {
  with_mill(() => {
    ann = add_account("ann", :seller)
    for _ in 0..49 { expect offer(ann, "900", [log_json()]).status() == 201 }
    statuses = tasks.map_index(3, _ => offer(ann, "900", [log_json()]).status())
    expect statuses.sorted() == [201, 409, 409]
  })
}

test "a retry doesn't offer a lot twice, even if a reply is lost" {
  with_mill(() => {
    ann = add_account("ann", :seller).with_header("idempotency-key", "k")
    _ = simulate(only: [:lost_reply], () => offer(ann, "900", [log_json()]))
    expect offer(ann, "900", [log_json()]).status() == 201
    expect ann.get("/lots").int_at("items.size") == 1
  })
}
