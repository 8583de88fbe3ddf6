// Customers' orders for beams, which the sales office enters.
import error
import format
import json { Json }
import sql { Row }
import server/db { Page, Tx }
import server/http { Created, Staff }
import server/owned
import server/row
import server/row_ids
import server/verbs { Verbs }
import ./access { Sales }
import ./demand { Batch }
import ./no_body { NoBody }
import ./species
import ./stock
import ./timber { Beam }

pub fn add_routes(edit router: http.Router<Text>) {
  router.change("POST /orders", add_order)
  router.read("GET /orders", list_orders)
  router.query("GET /orders/:id", show_order)
  router.change("PUT /orders/:id", amend_order)
  router.change("POST /orders/:id/close", close_order)
  router.change("POST /orders/:id/deliver", deliver_order)
}

type Status = open | closed
Status is Json
Status is Row

type Customer = Text where 1 <= it.char_count() <= 100
type Quantity = Int where 1 <= it <= 1_000_000
pub data Line { beam: Beam, quantity: Quantity }
pub Line is Json
pub Line is Row
type Lines = List<Line> where 1 <= it.size <= 200

data NewOrder is Json { customer: Customer, lines: Lines }
data Added is Json, Row { id: Int }

fn add_order(sales: Sales, edit tx: Tx, new: NewOrder) -> Created<Added> {
  added = row.required(
    tx.execute_one<Added>(
      "insert into {access.orders_to_edit(sales)} (customer) values ({new.customer}) returning *"
    )
  )

  add_lines(sales, edit tx, added.id, new.lines)
  Created(added)
}

data LineRow is Row { order_id: Int, number: Int, line: Line }

fn add_lines(sales: Sales, edit tx: Tx, order_id: Int, lines: [Line]) {
  species.check_known(edit tx, lines.map(line => line.beam.species))
  rows = List.filled_by(lines.size, i => LineRow { order_id, number: i + 1, line: lines[i] })
  _ = tx.insert_all(access.order_lines_to_edit(sales), rows)
}

data Order is Json, Row { id: Int, customer: Text, status: Status }
data Filter is http.Query { status: Status? = none }

fn list_orders(staff: Staff<Text>, filter: Filter, paging: owned.Wanted<100>) -> Page<Order> {
  var rows = access.orders(staff)
  if filter.status is some(status) { rows = rows.where("status = {status}") }
  db.page<Order>(rows, "id", paging.page())
}

data OrderWithLines is Json { order: format.Flat<Order>, lines: List<Line> }

fn show_order(staff: Staff<Text>, edit tx: Tx, id: Int) -> OrderWithLines {
  order = error.found(tx.find<Order>(access.orders(staff), id))
  lines =
    tx.all<Line>("select * from {access.order_lines(staff)} where order_id = {id} order by number")
  OrderWithLines { order: format.Flat(order), lines }
}

fn lock_open_order(sales: Sales, edit tx: Tx, id: Int) -> Order {
  order = error.found(tx.find_for_update<Order>(access.orders_to_edit(sales), id))
  if order.status is :closed {
    fail error.conflict("that order is closed", code: "order_closed")
  }

  order
}

// Replaces the whole order, as when part of it has been delivered.
fn amend_order(sales: Sales, edit tx: Tx, id: Int, new: NewOrder) {
  _ = lock_open_order(sales, edit tx, id)
  tx.execute("update {access.orders_to_edit(sales)} set customer = {new.customer} where id = {id}")
  tx.execute("delete from {access.order_lines_to_edit(sales)} where order_id = {id}")
  add_lines(sales, edit tx, id, new.lines)
}

// This leaves the stock alone, as suits an order that's called off.
fn close_order(sales: Sales, edit tx: Tx, id: Int, _body: NoBody) {
  tx.must_change("update {access.orders_to_edit(sales)} set status = 'closed' where id = {id}")
}

data Delivery is Json { items: List<Batch> }

// Its only text is the names of species, which are never deleted.
Delivery is row_ids.Searchable { skip items }

fn deliver_order(sales: Sales, edit tx: Tx, id: Int, body: NoBody) -> Delivery {
  // Beams only leave the stock for this order, and only if it was open in this transaction.
  claim before stock.remove(_, _, taken) {
    last lock_open_order(_, _, locked) returned order
      and locked == id
      and order.status is :open
      and last read_beams(_, _, asked) returned ordered
      and asked == id
      and last stock.read_like(_, _, like) returned held
      and like == ordered
      and demand.pick(ordered, held) == some(taken)
  }

  // A better grade only stands in if that leaves no more beams lacking.
  claim if succeeds {
    last read_beams returned ordered
      and (result.items == demand.summed(ordered)
        or (last stock.read_like returned held
          and last read_rivals(_, _, asked, rivals_like) returned rivals
          and asked == id
          and rivals_like == ordered
          and last read_incoming_like(_, _, like) returned incoming
          and like == ordered
          and not demand.adds_to_needs(ordered, result.items, rivals, held + incoming)))
  }

  // They leave once, the reply lists just those, and the order is closed.
  claim stock.remove.calls.size <= 1
  claim if succeeds {
    last stock.remove(_, _, taken) returned _
      and taken == result.items
      and last close_order(_, _, closed, _) returned _
      and closed == id
  }

  _ = lock_open_order(sales, edit tx, id)
  ordered = read_beams(sales.staff, edit tx, id)
  held = stock.read_like(sales.staff, edit tx, ordered)
  items = demand.pick(ordered, held)
    else fail error.conflict("the stock can't fill the whole order", code: "not_in_stock")

  // This comes first so that deliveries of the same beams queue for its rows, and don't each read
  // the other orders only to start again. A refusal rolls it back.
  stock.remove(sales, edit tx, items)

  // Most deliveries get the grades that were ordered, and so needn't wait on changes to other
  // orders.
  if items != demand.summed(ordered) {
    rivals = read_rivals(sales.staff, edit tx, id, ordered)
    incoming = read_incoming_like(sales.staff, edit tx, ordered)
    if demand.adds_to_needs(ordered, items, rivals, held + incoming) {
      fail error.conflict("another order needs those beams", code: "needed_by_another_order")
    }
  }

  close_order(sales, edit tx, id, body)
  Delivery { items }
}

fn read_beams(staff: Staff<Text>, edit tx: Tx, order_id: Int) -> List<Batch> {
  tx.all<Batch>("select * from {access.order_lines(staff)} where order_id = {order_id}")
}

// What the other open orders want of these batches' species and sizes, in every grade.
fn read_rivals(staff: Staff<Text>, edit tx: Tx, order_id: Int, batches: [Batch]) -> List<Batch> {
  tx.all<Batch>("""
    select species, grade, width_mm, height_mm, length_mm, sum(quantity) as quantity
    from {access.order_lines(staff)}
    where order_id in (select id from {access.orders(staff)} where status = 'open')
      and order_id <> {order_id}
      and (species, least(width_mm, height_mm), greatest(width_mm, height_mm), length_mm)
        in ({stock.sizes_of(batches)})
    group by species, grade, width_mm, height_mm, length_mm
    """)
}

// The same, for the beams on the way.
fn read_incoming_like(staff: Staff<Text>, edit tx: Tx, batches: [Batch]) -> List<Batch> {
  tx.all<Batch>("""
    select * from {access.supplies(staff)}
    where lot_id in (select id from {access.all_lots(staff)} where status = 'bought')
      and (species, width_mm, height_mm, length_mm) in ({stock.sizes_of(batches)})
    """)
}
