#!/usr/bin/env python3
"""Has the built server suggest and buy its largest lots."""
import time
import urllib.error
from collections import Counter
from concurrent.futures import ThreadPoolExecutor

from helpers.drawn import lines_of, tapering_log
from helpers.mill import WOOD, add_orders, add_seller, add_species, buy, check_plan, close_orders
from helpers.mill import counts, key, listed, offer
from helpers.server import call, timed_get, with_server
from helpers.suggestions import drawn_lines, drawn_lots, suggest_and_buy


# It has the most cuts, of the species with the longest name.
def buy_the_largest_plan():
    log = {"species": WOOD, "grade": "A", "length_mm": 30000, "large_end_mm": 5000, "small_end_mm": 5000}
    block = {"species": WOOD, "grade": "D", "width_mm": 2000, "height_mm": 2000, "length_mm": 300}
    orders = add_orders([{"beam": block, "quantity": 1000000}])
    lot_id, logs = offer(add_seller(), [log] * 500, price=1)
    lacking = listed("/shortages")
    plan = buy({"id": lot_id, "price": 1})
    check_plan(plan, logs, lacking)
    assert timed_get(f"/lots/{lot_id}/plan") == plan

    call("POST", f"/lots/{lot_id}/sawn", {"lines": [{"beam": block, "quantity": 5000}] * 200})
    assert listed("/stock") == {key(block): 1000000} and not listed("/incoming")
    close_orders(orders)


# Each takes seconds to plan, so another is bought in the meantime.
def race_slow_purchases():
    lines = [line for _ in range(3) for line in lines_of([(150, 200), (100, 200)], 2000, 6000)]
    add_orders([{**line, "quantity": 1 + line["quantity"] % 30} for line in lines])
    seller = add_seller()
    lots = [offer(seller, [tapering_log() for _ in range(500)], price=1)[0] for _ in range(3)]
    lacking = listed("/shortages")

    def try_to_buy(lot_id):
        try:
            return buy({"id": lot_id, "price": 1})
        except urllib.error.HTTPError as refusal:
            assert refusal.code == 409

    started = time.monotonic()
    with ThreadPoolExecutor(6) as pool:
        plans = [plan for plan in pool.map(try_to_buy, lots * 2) if plan]
    print(f"Six purchases at once: {time.monotonic() - started:.2f} s")

    assert sorted(plan["lot"]["id"] for plan in plans) == sorted(lots)
    supplied = sum((counts(plan["supplies"]) for plan in plans), Counter())
    assert supplied == listed("/incoming") and supplied + listed("/shortages") == lacking

    for lot_id in lots:
        call("POST", f"/lots/{lot_id}/sawn", {})
    assert not listed("/incoming") and supplied + listed("/shortages") == lacking


# Several lots are planned at once, and they share one limit on memory.
def suggest_against_many_kinds():
    add_orders([line for _ in range(25) for line in lines_of([(150, 200), (100, 200)], 2000, 6000)])
    seller = add_seller()
    for count in [4, 2]:
        for _ in range(count):
            offer(seller, [tapering_log()], price=1)
        assert timed_get("/suggestion?budget=4")["price"] == 4


def run():
    add_species("oak", WOOD)
    suggest_and_buy(drawn_lines(kinds=200, most_of_each=20), drawn_lots(log_count=25_000))
    buy_the_largest_plan()
    race_slow_purchases()
    suggest_against_many_kinds()


with_server(run)
