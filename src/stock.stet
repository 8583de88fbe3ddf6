// The sawn beams that are in the yard.
import sql { Row }
import server/db { Page, Tx }
import server/http { Staff }
import server/owned
import server/verbs { Verbs }
import ./access { Sales }
import ./demand { Batch, BatchOf }
import ./species
import ./timber { Beam }

pub fn add_routes(edit router: http.Router<Text>) {
  router.change("PUT /stock", set_count)
  router.read("GET /stock", list_stock)
}

type Quantity = Int where 0 <= it <= 1_000_000
type Count = BatchOf<Quantity>

// A count replaces the last one for that beam, whichever way up either was measured.
fn set_count(sales: Sales, edit tx: Tx, count: Count) {
  species.check_known(edit tx, [count.beam.species])
  (stock, beam) = (access.stock_to_edit(sales), count.beam.upright())
  tx.execute("delete from {stock} where {is_count_of(beam)}")
  if count.quantity > 0 { tx.insert(stock, Count { beam, quantity: count.quantity }) }
}

// The beam has to be upright, as all stock is.
fn is_count_of(beam: Beam) -> sql.Fragment<Count> {
  """
    species = {beam.species} and grade = {beam.grade} and width_mm = {beam.width_mm}
      and height_mm = {beam.height_mm} and length_mm = {beam.length_mm}
    """
}

// A rule in database.stet refuses the whole change if a count would pass its limit.
pub fn add(sales: Sales, edit tx: Tx, batches: [Batch]) {
  _ = tx.insert_all(access.stock_to_edit(sales), demand.summed(batches), on_conflict: """
    (species, width_mm, height_mm, length_mm, grade)
    do update set quantity = stock.quantity + excluded.quantity
    """)
}

pub type Sizes {}

// A subquery for the species, width, height and length of each of these batches, upright.
pub fn sizes_of(batches: [Batch]) -> sql.Fragment<Sizes> {
  beams = batches.map(batch => batch.beam.upright())
  """
    select * from unnest(
      {beams.map(beam => beam.species)}::text[], {beams.map(beam => beam.width_mm)}::int[],
      {beams.map(beam => beam.height_mm)}::int[], {beams.map(beam => beam.length_mm)}::int[])
    """
}

// The stock of these batches' species and sizes, in every grade.
pub fn read_like(staff: Staff<Text>, edit tx: Tx, batches: [Batch]) -> List<Batch> {
  tx.all<Batch>("""
    select * from {access.stock(staff)}
    where (species, width_mm, height_mm, length_mm) in ({sizes_of(batches)})
    """)
}

// A stored count is above zero, so one that's used up is deleted. The table's check refuses the
// whole change if one would go below zero.
pub fn remove(sales: Sales, edit tx: Tx, batches: [Batch]) {
  stock = access.stock_to_edit(sales)
  for batch in demand.summed(batches) {
    (is_its_count, taken) = (is_count_of(batch.beam), batch.quantity)
    tx.execute("delete from {stock} where {is_its_count} and quantity = {taken}")
    tx.execute("update {stock} set quantity = quantity - {taken} where {is_its_count}")
  }
}

fn list_stock(staff: Staff<Text>, paging: owned.Wanted<100>) -> Page<Count> {
  db.page<Count>(
    access.stock(staff),
    "species, width_mm, height_mm, length_mm, grade",
    paging.page(),
  )
}
