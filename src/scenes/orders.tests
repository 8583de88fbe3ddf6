// Entering, amending and closing orders.
import keys { KeyChecks }
import tasks
import server/scenarios
import ./mill { add_account, admin, fake_keys, with_mill }
import ./requests { add_order, line_json, order_json }

with scenarios
with Keys, KeyChecks = fake_keys()

test "the sales office enters an order, amends it and closes it" {
  with_mill(() => {
    sales = add_account("sal", :sales)
    id = sales.post("/orders", order_json([line_json(5), line_json(2, 100)])).int_at("id")
    expect sales.get("/orders/{id}").json_at("lines") == "[{line_json(5)},{line_json(2, 100)}]"
    expect sales.put("/orders/{id}", order_json([line_json(3)])).status() == 204
    expect sales.get("/orders/{id}").json_at("lines") == "[{line_json(3)}]"
    expect sales.get("/orders?status=open").int_at("items.size") == 1

    expect sales.post("/orders/{id}/close", "").status() == 204
    expect sales.get("/orders?status=open").int_at("items.size") == 0
    expect sales.get("/orders").text_at("items.0.status") == "closed"
    expect sales.put("/orders/{id}", order_json([line_json(1)])).status() == 409
    expect sales.post("/orders/99/close", "").status() == 404
  })
}

test "a bad line refuses the whole order, and leaves an amended one as it was" {
  with_mill(() => {
    id = add_order([line_json(5)])
    for bad in [line_json(0), line_json(1, width_mm: 0), line_json(1, wood: "teak")] {
      expect admin().post("/orders", order_json([line_json(1), bad])).status() == 400
      expect admin().put("/orders/{id}", order_json([line_json(1), bad])).status() == 400
    }

    expect admin().get("/orders").int_at("items.size") == 1
    expect admin().get("/orders/{id}").json_at("lines") == "[{line_json(5)}]"
  })
}

test "amendments that race leave one of them whole" {
  with_mill(() => {
    id = add_order([line_json(9)])
    versions = [1, 2, 3].map(size => List.filled(size, line_json(size)))
    statuses =
      tasks.map_index(3, i => admin().put("/orders/{id}", order_json(versions[i])).status())
    expect statuses == [204, 204, 204]

    saved = admin().get("/orders/{id}").json_at("lines")
    expect versions.any(lines => saved == "[{lines.join(",")}]")
  })
}

test "a buyer reads orders, but doesn't change them" {
  with_mill(() => {
    (buyer, id, body) =
      (add_account("bea", :buyer), add_order([line_json(5)]), order_json([line_json(1)]))
    expect buyer.get("/orders/{id}").status() == 200
    expect buyer.post("/orders", body).status() == 403
    expect buyer.put("/orders/{id}", body).status() == 403
    expect buyer.post("/orders/{id}/close", "").status() == 403
  })
}
