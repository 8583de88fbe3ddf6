#!/usr/bin/env python3
"""Times the ranking of lots whose logs compete for the beams on order. After `stet build`:

    DATA=$(mktemp -d) kit/bin/with-database slow/ranking.py 2> /dev/null
"""
import by_hand  # This has to come before the helpers.
from helpers.drawn import any_line, any_log, lines_of, rng, short_line, tapering_log
from helpers.mill import add_orders, add_seller, add_species, check_plan, close_orders, listed, offer
from helpers.server import call, timed_get, with_server


def offer_all(lots):
    seller = add_seller()
    return [offer(seller, logs) for logs in lots]


def log_of_20_to_30_m(species):
    return {**any_log(species), "length_mm": rng.randint(20000, 30000)}


def time_ranking(*, log_count, lot_size, kinds, most_of_each, make_log=any_log, make_line=any_line):
    print(f"{log_count} logs in lots of {lot_size}, against {kinds} kinds of beam")
    lines = [make_line("oak") for _ in range(kinds)]
    lines = [{**line, "quantity": 1 + line["quantity"] % most_of_each} for line in lines]
    orders = add_orders(lines)

    lots = [[make_log("oak") for _ in range(lot_size)] for _ in range(log_count // lot_size)]
    lots = [lot for at in range(0, len(lots), 50) for lot in offer_all(lots[at:at + 50])]

    covered = {place["lot"]["id"]: place["covered_m3"] for place in timed_get("/ranking")["items"]}
    lacking = listed("/shortages")
    assert len(covered) == len(lots)
    for lot_id, logs in [lot for lot in lots if covered[lot[0]] > 0][:20]:
        plan = call("GET", f"/lots/{lot_id}/plan")
        check_plan(plan, logs, lacking)
        assert plan["covered_m3"] == covered[lot_id]

    close_orders(orders)
    for lot_id, _ in lots:
        call("DELETE", f"/lots/{lot_id}")


def run():
    add_species("oak")
    time_ranking(log_count=25_000, lot_size=500, kinds=200, most_of_each=20)
    time_ranking(log_count=25_000, lot_size=25, kinds=200, most_of_each=5)
    time_ranking(log_count=25_000, lot_size=6, kinds=200, most_of_each=2)
    time_ranking(log_count=25_000, lot_size=6, kinds=12, most_of_each=1)
    time_ranking(log_count=500_000, lot_size=500, kinds=200, most_of_each=20)
    print("Long logs and short beams:")
    time_ranking(log_count=25_000, lot_size=500, kinds=200, most_of_each=200,
                 make_log=log_of_20_to_30_m, make_line=short_line)
    print("Long tapering logs, and many lengths of two sections:")
    lines = lines_of([(150, 200), (100, 200)], 2000, 6000)
    time_ranking(log_count=25_000, lot_size=500, kinds=200, most_of_each=200,
                 make_log=lambda _: tapering_log(), make_line=lambda _: lines.pop())


with_server(run)
