// The sawn beams that are in the yard.
import json { Json }
import sql { Row }
import server/db { Page, Tx }
import server/http { Staff }
import server/owned
import server/verbs { Verbs }
import ./access { Sales }
import ./demand { Batch }
import ./species
import ./timber { Beam }

pub fn add_routes(edit router: http.Router<Text>) {
  router.change("PUT /stock", set_count)
  router.read("GET /stock", list_stock)
}

type Quantity = Int where 0 <= it <= 1_000_000
data Count is Json, Row { beam: Beam, quantity: Quantity }

// A count replaces the last one for that beam, whichever way up either was measured.
fn set_count(sales: Sales, edit tx: Tx, count: Count) {
  species.check_known(edit tx, [count.beam.species])
  (stock, beam) = (access.stock_to_edit(sales), count.beam.upright())
  tx.execute("""
    delete from {stock} where species = {beam.species} and grade = {beam.grade}
      and width_mm = {beam.width_mm} and height_mm = {beam.height_mm}
      and length_mm = {beam.length_mm}
    """)

  if count.quantity > 0 { tx.insert(stock, Count { beam, quantity: count.quantity }) }
}

// A rule in database.stet refuses the whole change if a count would pass its limit.
pub fn add(sales: Sales, edit tx: Tx, batches: [Batch]) {
  _ = tx.insert_all(access.stock_to_edit(sales), demand.summed(batches), on_conflict: """
    (species, width_mm, height_mm, length_mm, grade)
    do update set quantity = stock.quantity + excluded.quantity
    """)
}

fn list_stock(staff: Staff<Text>, paging: owned.Wanted<100>) -> Page<Count> {
  db.page<Count>(
    access.stock(staff),
    "species, width_mm, height_mm, length_mm, grade",
    paging.page(),
  )
}
