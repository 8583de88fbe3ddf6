// Reads the lots that are to be planned, with the bark on each of their logs.
import error
import sql { Row }
import server/db { Tx }
import server/http { Staff }
import ./access
import ./lots { Lot }
import ./timber { Sawlog }

// ## What's read
// A proof can't see which rows a statement returns, so claims start from these functions.

pub fn read_lot(staff: Staff<Text>, edit tx: Tx, id: Int) -> Lot {
  error.found(tx.find<Lot>(access.all_lots(staff), id))
}

pub fn read_logs(staff: Staff<Text>, edit tx: Tx, lot_id: Int) -> List<Sawlog> {
  tx.all<Sawlog>("""
    select log.*, species.bark_mm
    from {access.all_logs(staff)} join {access.species()} on species.name = log.species
    where log.lot_id = {lot_id} order by log.number
    """)
}

// The oldest comes first, and so wins a tie.
pub fn read_offered_lots(staff: Staff<Text>, edit tx: Tx) -> List<Lot> {
  tx.all<Lot>(
    "select * from {access.all_lots(staff)} where status = 'offered' order by offered_at, id"
  )
}

pub data OfferedLog is Row { lot_id: Int, log: Sawlog }

// These come in one statement, since the database may be far away and the lots many.
pub fn read_offered_logs(staff: Staff<Text>, edit tx: Tx) -> List<OfferedLog> {
  tx.all<OfferedLog>("""
    select log.*, species.bark_mm
    from {access.all_logs(staff)} join {access.species()} on species.name = log.species
    where log.lot_id in (select id from {access.all_lots(staff)} where status = 'offered')
    order by log.lot_id, log.number
    """)
}

// ## Each offered lot, with its logs

pub data Offer { lot: Lot, logs: List<Sawlog> }

pub spec fn logs_in(rows: [OfferedLog], lot_id: Int) -> [Sawlog] {
  rows.filter(row => row.lot_id == lot_id).map(row => row.log)
}

pub spec fn have_own_logs(offers: [Offer]) -> Bool {
  last read_offered_logs returned rows
    and every offer in offers { offer.logs == logs_in(rows, offer.lot.id) }
}

pub fn read_offers(staff: Staff<Text>, edit tx: Tx) -> List<Offer> {
  claim if succeeds { have_own_logs(result) }
  claim if succeeds {
    last read_offered_lots returned offered and result.map(offer => offer.lot) == offered
  }

  lots = read_offered_lots(staff, edit tx)
  logs = by_lot(read_offered_logs(staff, edit tx))
  lots.map(lot => Offer { lot, logs: logs.get(lot.id) else [] })
}

fn by_lot(rows: [OfferedLog]) -> Map<Int, List<Sawlog>> {
  claim every lot_id: Int { (result.get(lot_id) else []) == logs_in(rows, lot_id) }

  var logs = Map<Int, List<Sawlog>>()
  for row in rows { logs.get_or_insert(row.lot_id, []).push(row.log) }
  logs
}
