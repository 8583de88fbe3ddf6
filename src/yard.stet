// What's on order, in stock and on the way, and so what the yard lacks.
import json { Json }
import sql
import server/db { Tx }
import server/http { Staff }
import server/verbs { Verbs }
import ./access { OrderLines, Supplies }
import ./demand { Batch }
import ./planning

pub fn add_routes(edit router: http.Router<Text>) {
  router.with(planning.limits, group => {
    group.query("GET /shortages", list_needs)
    group.query("GET /incoming", list_incoming)
  })
}

pub fn open_order_lines(staff: Staff<Text>) -> sql.Rows<OrderLines> {
  access.order_lines(staff)
    .where("order_line.order_id in (select id from {access.orders(staff)} where status = 'open')")
}

pub fn beams_on_the_way(staff: Staff<Text>) -> sql.Rows<Supplies> {
  access.supplies(staff)
    .read_only()
    .where("supply.lot_id in (select id from {access.all_lots(staff)} where status = 'bought')")
}

// ## What's read
// A proof can't see which rows a statement returns, so claims start from these functions.

fn read_ordered(staff: Staff<Text>, edit tx: Tx) -> List<Batch> {
  tx.all<Batch>("select * from {open_order_lines(staff)}")
}

fn read_stock(staff: Staff<Text>, edit tx: Tx) -> List<Batch> {
  tx.all<Batch>("select * from {access.stock(staff)}")
}

fn read_incoming(staff: Staff<Text>, edit tx: Tx) -> List<Batch> {
  tx.all<Batch>("select * from {beams_on_the_way(staff)}")
}

// The needs are the open orders less the stock and the beams on the way, as this request read them.
pub spec fn are_needs(needs: [Batch]) -> Bool {
  last read_ordered returned ordered
    and last read_stock returned stock
    and last read_incoming returned incoming
    and needs == demand.needs_left(ordered, stock + incoming)
}

pub fn read_needs(staff: Staff<Text>, edit tx: Tx) -> List<Batch> {
  demand.needs_left(
    read_ordered(staff, edit tx),
    read_stock(staff, edit tx) + read_incoming(staff, edit tx),
  )
}

// ## Routes

data Batches is Json { items: List<Batch> }

fn list_needs(staff: Staff<Text>, edit tx: Tx) -> Batches {
  claim if succeeds { are_needs(result.items) }

  Batches { items: read_needs(staff, edit tx) }
}

fn list_incoming(staff: Staff<Text>, edit tx: Tx) -> Batches {
  Batches { items: demand.summed(read_incoming(staff, edit tx)) }
}
