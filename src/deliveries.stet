// Delivering an order takes its beams out of stock, and closes it.
import error
import json { Json }
import server/db { Tx }
import server/http { Staff }
import server/row_ids
import server/verbs { Verbs }
import ./access { Sales }
import ./bodies { NoBody }
import ./demand { Batch }
import ./orders { close_order, lock_open_order }
import ./stock
import ./yard

pub fn add_routes(edit router: http.Router<Text>) {
  router.change("POST /orders/:id/deliver", deliver_order)
}

data Delivery is Json { items: List<Batch> }

// Its only text is the names of species, which are never deleted.
Delivery is row_ids.Searchable { skip items }

fn deliver_order(sales: Sales, edit tx: Tx, id: Int, body: NoBody) -> Delivery {
  // Beams only leave the stock for this order, and only if it was open in this transaction.
  claim before stock.remove(_, _, taken) {
    last lock_open_order(_, _, locked) returned order
      and locked == id
      and order.status is :open
      and last read_beams(_, _, asked) returned ordered
      and asked == id
      and last stock.read_like(_, _, like) returned held
      and like == ordered
      and demand.pick(ordered, held) == some(taken)
  }

  // A better grade only stands in if that leaves no more beams lacking.
  claim if succeeds {
    last read_beams returned ordered
      and (result.items == demand.summed(ordered)
        or (last stock.read_like returned held
          and last read_other_orders_like(_, _, asked, others_like) returned others
          and asked == id
          and others_like == ordered
          and last read_incoming_like(_, _, like) returned incoming
          and like == ordered
          and not demand.adds_to_needs(ordered, result.items, others, held + incoming)))
  }

  // They leave once, the reply lists just those, and the order is closed.
  claim stock.remove.calls.size <= 1
  claim if succeeds {
    last stock.remove(_, _, taken) returned _
      and taken == result.items
      and last close_order(_, _, closed, _) returned _
      and closed == id
  }

  _ = lock_open_order(sales, edit tx, id)
  ordered = read_beams(sales.staff, edit tx, id)
  held = stock.read_like(sales.staff, edit tx, ordered)
  items = demand.pick(ordered, held)
    else fail error.conflict("the stock can't fill the whole order", code: "not_in_stock")

  // This comes first so that deliveries of the same beams queue for its rows, and don't each read
  // the other orders only to start again. A refusal rolls it back.
  stock.remove(sales, edit tx, items)

  // Most deliveries get the grades that were ordered, and so needn't wait on changes to other
  // orders.
  if items != demand.summed(ordered) {
    others = read_other_orders_like(sales.staff, edit tx, id, ordered)
    incoming = read_incoming_like(sales.staff, edit tx, ordered)
    if demand.adds_to_needs(ordered, items, others, held + incoming) {
      fail error.conflict("another order needs those beams", code: "needed_by_another_order")
    }
  }

  close_order(sales, edit tx, id, body)
  Delivery { items }
}

fn read_beams(staff: Staff<Text>, edit tx: Tx, order_id: Int) -> List<Batch> {
  tx.all<Batch>("select * from {access.order_lines(staff)} where order_id = {order_id}")
}

// What the other open orders want of these batches' species and sizes, in every grade.
fn read_other_orders_like(
  staff: Staff<Text>,
  edit tx: Tx,
  order_id: Int,
  batches: [Batch],
) -> List<Batch> {
  tx.all<Batch>("""
    select species, grade, width_mm, height_mm, length_mm, sum(quantity) as quantity
    from {yard.open_order_lines(staff)}
    where order_id <> {order_id}
      and (species, least(width_mm, height_mm), greatest(width_mm, height_mm), length_mm)
        in ({stock.sizes_of(batches)})
    group by species, grade, width_mm, height_mm, length_mm
    """)
}

// The same, for the beams on the way.
fn read_incoming_like(staff: Staff<Text>, edit tx: Tx, batches: [Batch]) -> List<Batch> {
  tx.all<Batch>("""
    select * from {yard.beams_on_the_way(staff)}
    where (species, width_mm, height_mm, length_mm) in ({stock.sizes_of(batches)})
    """)
}
