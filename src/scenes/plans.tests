// The plan that an offered lot shows.
import keys { KeyChecks }
import server/scenarios { kill, start }
import ./mill { add_account, admin, fake_keys, set_bark, with_mill }
import ./replies { cuts_in_each_log }
import ./requests { add_order, line_json, log_json, offer }

with scenarios
with Keys, KeyChecks = fake_keys()

// Under its bark the first log narrows from 300 to 220, so it's 250 wide 3,750 from its large end.
// That's far enough for one thick beam, and a thin one fits after it.
test "a plan shows where each beam lies, and what the lot supplies" {
  with_mill(() => {
    (ann, buyer) = (add_account("ann", :seller), add_account("bea", :buyer))
    id = offer(ann, "900", [log_json(6_000, 320, 240), log_json(grade: "C")]).int_at("id")
    _ = add_order([line_json(5), line_json(1, 100, 100, 2_980), line_json(1, 10, 10, 6_000)])

    plan = buyer.get("/lots/{id}/plan")
    expect plan.json_at("covered_m3") == "0.119800000"
    expect plan.int_at("supplies.size") == 2 and plan.int_at("supplies.1.beam.width_mm") == 150
    expect plan.int_at("supplies.1.quantity") == 1 and plan.int_at("supplies.1.lacking") == 5
    expect plan.int_at("logs.0.cuts.0.beam.width_mm") == 150
    expect plan.int_at("logs.0.cuts.0.start_mm") == 10
      and plan.int_at("logs.0.cuts.0.end_mm") == 3_010
    expect plan.int_at("logs.0.cuts.1.start_mm") == 3_020
      and plan.int_at("logs.0.cuts.1.end_mm") == 6_000
    expect plan.json_at("logs.1") == `{"number":2,"cuts":[]}`

    expect buyer.get("/lots/99/plan").status() == 404
    expect ann.get("/lots/{id}/plan").status() == 403
  })
}

test "a plan follows the species' bark and the mill's allowance" {
  with_mill(() => {
    id = offer(add_account("ann", :seller), "900", [log_json(6_020, 270, 270)]).int_at("id")
    _ = add_order([line_json(5)])
    expect admin().get("/lots/{id}/plan").int_at("logs.0.cuts.size") == 2

    kill()
    start(["CUT_ALLOWANCE_MM=11"])
    expect admin().get("/lots/{id}/plan").int_at("logs.0.cuts.size") == 1

    set_bark("oak", 11)
    expect admin().get("/lots/{id}/plan").int_at("logs.0.cuts.size") == 0
  })
}

// The beams' diagonals are 250, so a log of 270 has room for 10 mm of bark and no more.
test "each log has its own species' bark, in the plan and in the ranking" {
  with_mill(() => {
    set_bark("ash", 11)
    logs = [
      log_json(4_000, 270, 270),
      log_json(4_000, 270, 270, wood: "ash"),
      log_json(4_000, 272, 272, wood: "ash"),
      log_json(4_000, 269, 269),
    ]
    id = offer(add_account("ann", :seller), "900", logs).int_at("id")
    _ = add_order([line_json(5), line_json(5, wood: "ash")])
    expect cuts_in_each_log(id) == [1, 0, 1, 0]
    expect admin().get("/ranking").json_at("items.0.covered_m3") == "0.180000000"

    set_bark("oak", 9)
    expect cuts_in_each_log(id) == [1, 0, 1, 1]
    expect admin().get("/ranking").json_at("items.0.covered_m3") == "0.270000000"
  })
}
