// What several routes' requests and replies have in common.
import json { Json }
import sql { Row }
import server/http

// Of an account, a lot or a customer.
pub type Name = Text where 1 <= it.char_count() <= 100

// The reply to a request that adds an account, a lot or an order.
pub data Added { id: Int }
pub Added is Json
pub Added is Row

// The input of a route that changes something, but has nothing to be told. Without it the route
// would ignore a body, and do more than its caller asked.
pub type NoBody = http.Body where says_nothing(it.bytes)

data Nothing is Json {}

fn says_nothing(bytes: [u8]) -> Bool {
  if bytes.is_empty() { return true }
  _ = json.decode_strict<Nothing>(bytes) catch _ { return false }
  true
}
