// The lots of logs that sellers offer.
import error
import format
import json { Json }
import sql { Row }
import server/db { Page, Tx }
import server/http { Created, MaybeStaff }
import server/owned
import server/row
import server/verbs { Verbs }
import ./access { Seller }
import ./bodies { Added, Name, NoBody }
import ./species
import ./timber { Diameter, Grade, Length, Species }

pub fn add_routes(edit router: http.Router<Text>) {
  router.change("POST /lots", offer_lot)
  router.read("GET /lots", list_lots)
  router.query("GET /lots/:id", show_lot)
  router.change("PUT /lots/:id/price", set_price)
  router.change("DELETE /lots/:id", withdraw_lot)
}

pub type Money = Decimal(2)

// For a whole lot, in the mill's currency.
pub type Price = Money where 0 < it <= 1_000_000_000

data ListedLog is Json, Row {
  species: Species,
  grade: Grade,
  length_mm: Length,
  large_end_mm: Diameter,
  small_end_mm: Diameter,
} where small_end_mm <= large_end_mm, "has a small end that's wider than its large end"

type ListedLogs = List<ListedLog> where 1 <= it.size <= 500
data NewLot is Json { name: Name, price: Price, logs: ListedLogs }

// A lot's logs are numbered from 1, in the order that the seller listed them.
data LogRow is Row { number: Int, log: ListedLog }

fn offer_lot(seller: Seller, edit tx: Tx, new: NewLot) -> Created<Added> {
  species.check_known(edit tx, new.logs.map(log => log.species))
  added = row.required(tx.execute_one<Added>("""
    insert into {access.own_lots(seller.caller)} (name, price) values ({new.name}, {new.price})
    returning *
    """))

  rows = List.filled_by(new.logs.size, i => LogRow { number: i + 1, log: new.logs[i] })
  _ = tx.insert_all(access.own_logs(seller.caller).under_parent(added.id), rows)
  Created(added)
}

// The rules in database.stet say which changes each allows, and refuse any other with a 409.
pub type Status = offered | bought | sawn | canceled
pub Status is Json
pub Status is Row

pub data Lot { id: Int, seller_id: Int, name: Text, price: Price, status: Status }
pub Lot is Json
pub Lot is Row

pub fn Lot.check_offered(self) {
  claim if succeeds { @status is :offered }

  if @status is not :offered {
    fail error.conflict("that lot isn't on offer", code: "not_offered")
  }
}

data DatedLot { lot: format.Flat<Lot>, offered_at: Moment = Moment.from_ms(0) }
DatedLot is Json { skip offered_at }
DatedLot is Row

data Filter is http.Query { status: Status? = none }

// The oldest comes first. A page's `next` shows what it's sorted by, so that can't be a counter.
fn list_lots(user: MaybeStaff<Text>, filter: Filter, paging: owned.Wanted<100>) -> Page<DatedLot> {
  var rows = access.visible_lots(user)
  if filter.status is some(status) { rows = rows.where("status = {status}") }
  db.page<DatedLot>(rows, "offered_at, id", paging.page())
}

data LotWithLogs is Json { lot: format.Flat<Lot>, logs: List<ListedLog> }

fn show_lot(user: MaybeStaff<Text>, edit tx: Tx, id: Int) -> LotWithLogs {
  lot = error.found(tx.find<Lot>(access.visible_lots(user), id))
  logs = tx.all<ListedLog>(
    "select * from {access.visible_logs(user)} where lot_id = {id} order by number"
  )
  LotWithLogs { lot: format.Flat(lot), logs }
}

data NewPrice is Json { price: Price }

fn set_price(seller: Seller, edit tx: Tx, id: Int, new: NewPrice) {
  tx.must_change("update {access.own_lots(seller.caller)} set price = {new.price} where id = {id}")
}

// Staff may too, as when its seller has gone.
fn withdraw_lot(user: MaybeStaff<Text>, edit tx: Tx, id: Int, _body: NoBody) {
  // The database would refuse this too, but only as a link to the purchase.
  error.found(tx.find<Lot>(access.visible_lots(user), id)).check_offered()

  if user.staff is some(staff) {
    tx.must_change("delete from {access.all_lots(staff)} where id = {id}")
  } else {
    tx.must_change("delete from {access.own_lots(user.caller)} where id = {id}")
  }
}
