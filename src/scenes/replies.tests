// Reads what the server says.
import server/scenarios { Reply }
import ./mill { admin }

// The JSON of each item in a list. The request has to have succeeded.
pub fn items_of(reply: Reply) -> List<Text> {
  expect reply.status() == 200
  List.filled_by(reply.int_at("items.size"), i => reply.json_at("items.{i}"))
}

pub fn listed(path: Str) -> List<Text> { items_of(admin().get(path)) }
