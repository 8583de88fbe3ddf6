// What the log buyer looks at.
import json { Json }
import server/db { Tx }
import server/http { Staff }
import server/verbs { Verbs }
import ./access
import ./demand { Batch }

pub fn add_routes(edit router: http.Router<Text>) { router.query("GET /shortages", list_shortages) }

fn read_shortages(staff: Staff<Text>, edit tx: Tx) -> List<Batch> {
  ordered = tx.all<Batch>("""
    select * from {access.order_lines(staff)}
    where order_id in (select id from {access.orders(staff)} where status = 'open')
    """)

  demand.shortages(ordered, tx.all<Batch>("select * from {access.stock(staff)}"))
}

data Shortages is Json { items: List<Batch> }

fn list_shortages(staff: Staff<Text>, edit tx: Tx) -> Shortages {
  Shortages { items: read_shortages(staff, edit tx) }
}
