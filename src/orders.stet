// Customers' orders for beams, which the sales office enters.
import error
import format
import json { Json }
import sql { Row }
import server/db { Page, Tx }
import server/http { Created, Staff }
import server/owned
import server/row
import server/verbs { Verbs }
import ./access { Sales }
import ./bodies { Added, Name, NoBody }
import ./demand { BatchOf }
import ./species

pub fn add_routes(edit router: http.Router<Text>) {
  router.change("POST /orders", add_order)
  router.read("GET /orders", list_orders)
  router.query("GET /orders/:id", show_order)
  router.change("PUT /orders/:id", amend_order)
  router.change("POST /orders/:id/close", close_order)
}

pub type Status = open | closed
Status is Json
Status is Row

type Quantity = Int where 1 <= it <= 1_000_000
pub type Line = BatchOf<Quantity>
type Lines = List<Line> where 1 <= it.size <= 200

data NewOrder is Json { customer: Name, lines: Lines }

fn add_order(sales: Sales, edit tx: Tx, new: NewOrder) -> Created<Added> {
  added = row.required(
    tx.execute_one<Added>(
      "insert into {access.orders_to_edit(sales)} (customer) values ({new.customer}) returning *"
    )
  )

  add_lines(sales, edit tx, added.id, new.lines)
  Created(added)
}

data LineRow is Row { order_id: Int, number: Int, line: Line }

fn add_lines(sales: Sales, edit tx: Tx, order_id: Int, lines: [Line]) {
  species.check_known(edit tx, lines.map(line => line.beam.species))
  rows = List.filled_by(lines.size, i => LineRow { order_id, number: i + 1, line: lines[i] })
  _ = tx.insert_all(access.order_lines_to_edit(sales), rows)
}

pub data Order is Json, Row { id: Int, customer: Text, status: Status }
data Filter is http.Query { status: Status? = none }

fn list_orders(staff: Staff<Text>, filter: Filter, paging: owned.Wanted<100>) -> Page<Order> {
  var rows = access.orders(staff)
  if filter.status is some(status) { rows = rows.where("status = {status}") }
  db.page<Order>(rows, "id", paging.page())
}

data OrderWithLines is Json { order: format.Flat<Order>, lines: List<Line> }

fn show_order(staff: Staff<Text>, edit tx: Tx, id: Int) -> OrderWithLines {
  order = error.found(tx.find<Order>(access.orders(staff), id))
  lines =
    tx.all<Line>("select * from {access.order_lines(staff)} where order_id = {id} order by number")
  OrderWithLines { order: format.Flat(order), lines }
}

pub fn lock_open_order(sales: Sales, edit tx: Tx, id: Int) -> Order {
  order = error.found(tx.find_for_update<Order>(access.orders_to_edit(sales), id))
  if order.status is :closed {
    fail error.conflict("that order is closed", code: "order_closed")
  }

  order
}

// Replaces the whole order, as when part of it has been delivered.
fn amend_order(sales: Sales, edit tx: Tx, id: Int, new: NewOrder) {
  _ = lock_open_order(sales, edit tx, id)
  tx.execute("update {access.orders_to_edit(sales)} set customer = {new.customer} where id = {id}")
  tx.execute("delete from {access.order_lines_to_edit(sales)} where order_id = {id}")
  add_lines(sales, edit tx, id, new.lines)
}

// This leaves the stock alone, as suits an order that's called off.
pub fn close_order(sales: Sales, edit tx: Tx, id: Int, _body: NoBody) {
  tx.must_change("update {access.orders_to_edit(sales)} set status = 'closed' where id = {id}")
}
