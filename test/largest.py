#!/usr/bin/env python3
"""Sends the built server its largest lots and orders, and checks its plans with exact fractions."""
from concurrent.futures import ThreadPoolExecutor
from fractions import Fraction

from helpers.drawn import any_line, any_log
from helpers.mill import WOOD, add_orders, add_seller, add_species, check_plan, counts, key, offer
from helpers.server import call, timed_get, with_server


def run():
    add_species("oak", "ash", "fir", WOOD)

    # A seller's whole quota: the longest body, the lot with the most cuts, and 48 full ones.
    seller = add_seller()
    giant = {"species": "ash", "grade": "A", "length_mm": 30000,
             "large_end_mm": 5000, "small_end_mm": 5000}
    lots = [offer(seller, [any_log(WOOD) for _ in range(500)]), offer(seller, [giant] * 500)]
    lots += [offer(seller, [any_log("oak") for _ in range(500)]) for _ in range(48)]

    # Half a million logs in all, which is past a request's usual limit on CPU time.
    firs = [any_log("fir") for _ in range(500)]
    for _ in range(19):
        seller = add_seller()
        lots += [offer(seller, firs) for _ in range(50)]

    block = {"species": "ash", "grade": "D", "width_mm": 2000, "height_mm": 2000, "length_mm": 300}
    orders = [[any_line(WOOD) for _ in range(200)], [{"beam": block, "quantity": 1000000}] * 200]
    orders += [[any_line("fir") for _ in range(20)]]
    orders += [[any_line("oak") for _ in range(200)] for _ in range(5)]
    for lines in orders:
        add_orders(lines)
    for line in orders[-1][:50]:
        call("PUT", "/stock", line)

    lacking = counts(timed_get("/shortages")["items"])
    assert all(key(line["beam"]) not in lacking for line in orders[-1][:50])

    with ThreadPoolExecutor() as pool:
        rankings = list(pool.map(timed_get, ["/ranking"] * 2))
    assert rankings[0] == rankings[1]

    places = rankings[0]["items"]
    values = [Fraction(place["covered_m3"]) / Fraction(place["lot"]["price"]) for place in places]
    assert len(places) == len(lots) and values == sorted(values, reverse=True)

    covered = {place["lot"]["id"]: place["covered_m3"] for place in places}
    for lot_id, logs in lots[:3]:
        assert timed_get(f"/lots/{lot_id}")["logs"] == logs
        plan = timed_get(f"/lots/{lot_id}/plan")
        check_plan(plan, logs, lacking)
        assert plan["covered_m3"] == covered[lot_id]


with_server(run)
