// The input of a route that changes something, but has nothing to be told. Without it the route
// would ignore a body, and do more than its caller asked.
import json { Json }
import server/http

pub type NoBody = http.Body where says_nothing(it.bytes)

data Nothing is Json {}

fn says_nothing(bytes: [u8]) -> Bool {
  if bytes.is_empty() { return true }
  _ = json.decode_strict<Nothing>(bytes) catch _ { return false }
  true
}
