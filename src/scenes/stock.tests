// The counts in stock, and the shortages that they leave.
import keys { KeyChecks }
import tasks
import server/scenarios
import ./mill { add_account, admin, fake_keys, with_mill }
import ./replies { items_of }
import ./requests { add_order, close_order, line_json, set_stock }

with scenarios
with Keys, KeyChecks = fake_keys()

test "a count replaces the last one for that beam, either way up, and zero removes it" {
  with_mill(() => {
    sales = add_account("sal", :sales)
    for line in [
      line_json(5, 100, 200),
      line_json(3, 200, 100),
      line_json(7, 100, 200, grade: "A"),
    ] {
      expect sales.put("/stock", line).status() == 204
    }

    first = sales.get("/stock?limit=1")
    expect items_of(first) == [line_json(7, 100, 200, grade: "A")]
    expect items_of(sales.get("/stock?after={first.text_at("next")}")) == [line_json(3, 100, 200)]

    set_stock(line_json(0, 100, 200))
    expect sales.get("/stock").int_at("items.size") == 1
    expect sales.put("/stock", line_json(-1)).status() == 400
    expect sales.put("/stock", line_json(1, wood: "teak")).status() == 400
    expect add_account("bea", :buyer).put("/stock", line_json(1)).status() == 403
  })
}

test "counts that race leave one of them, and not their sum" {
  with_mill(() => {
    statuses = tasks.map_index(3, i => admin().put("/stock", line_json(10 + i)).status())
    expect statuses == [204, 204, 204]

    stock = admin().get("/stock")
    expect stock.int_at("items.size") == 1 and 10 <= stock.int_at("items.0.quantity") <= 12
  })
}

test "shortages follow the open orders and the stock" {
  with_mill(() => {
    buyer = add_account("bea", :buyer)
    first = add_order([line_json(5), line_json(2, 100)])
    _ = add_order([line_json(4, 200, 150)])
    set_stock(line_json(3, grade: "A"))
    expect items_of(buyer.get("/shortages")) == [line_json(2, 100), line_json(6)]

    expect close_order(first) == 204
    expect items_of(buyer.get("/shortages")) == [line_json(1)]
  })
}
