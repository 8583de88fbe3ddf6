// Reads what the server says.
import server/scenarios { Reply, TestClient }
import ./mill { admin }

// The JSON of each item in a list. The request has to have succeeded.
pub fn items_of(reply: Reply) -> List<Text> {
  expect reply.status() == 200
  List.filled_by(reply.int_at("items.size"), i => reply.json_at("items.{i}"))
}

pub fn listed(path: Str) -> List<Text> { items_of(admin().get(path)) }

pub fn is_conflict(reply: Reply, code: Str) -> Bool {
  reply.status() == 409 and reply.text_at("code") == code
}

pub fn order_status(id: Int) -> Text { admin().get("/orders/{id}").text_at("status") }

pub fn ranked_names(client: TestClient) -> List<Text> {
  ranking = client.get("/ranking")
  List.filled_by(ranking.int_at("items.size"), i => ranking.text_at("items.{i}.lot.name"))
}

pub fn beams_supplied(plan: Reply) -> Int {
  List.filled_by(plan.int_at("supplies.size"), i => plan.int_at("supplies.{i}.quantity")).sum()
}

pub fn cuts_in_each_log(lot_id: Int) -> List<Int> {
  plan = admin().get("/lots/{lot_id}/plan")
  List.filled_by(plan.int_at("logs.size"), i => plan.int_at("logs.{i}.cuts.size"))
}
