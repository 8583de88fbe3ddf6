#!/usr/bin/env python3
"""Has the built server suggest and buy its largest lots."""
import sys
import time
import urllib.error
import urllib.request
from collections import Counter
from concurrent.futures import ThreadPoolExecutor

sys.dont_write_bytecode = True
from largest import BARK, WOOD, add_seller, any_line, any_log, call, check_plan, key, offer, rng
from largest import timed_get, with_server
from slowest import lines_of, tapering_log


def add_orders(lines):
    return [call("POST", "/orders", {"customer": "Barn Builders", "lines": lines[at:at + 200]})["id"]
            for at in range(0, len(lines), 200)]


def buy(lot):
    return call("POST", f"/lots/{lot['id']}/buy", {"price": int(lot["price"])})


# The largest budget is the slowest, since every lot still fits it after each purchase. Lots of
# one price are slower too, since few can be passed over as too dear.
def suggest_and_buy(log_count, lot_size, kinds, most_of_each, price=None, budget=1_000_000_000,
                    make_line=any_line, make_log=any_log, most_seconds=30):
    print(f"{log_count} logs in lots of {lot_size}, against up to {most_of_each} of {kinds} kinds")
    orders = add_orders(
        [{**make_line("oak"), "quantity": rng.randint(1, most_of_each)} for _ in range(kinds)])
    lots = set()
    for i in range(log_count // lot_size):
        seller = add_seller() if i % 50 == 0 else seller
        lots.add(offer(seller, [make_log("oak") for _ in range(lot_size)], price)[0])

    timed_get("/ranking")
    started = time.monotonic()
    suggestion = timed_get(f"/suggestion?budget={budget}")
    assert time.monotonic() - started < most_seconds

    items = suggestion["items"]
    assert 1 <= len(items) <= 10
    assert sum(item["lot"]["price"] for item in items) == suggestion["price"] <= budget
    assert sum(item["covered_m3"] for item in items) == suggestion["covered_m3"]
    for item in items:
        assert buy(item["lot"])["covered_m3"] == item["covered_m3"]

    for item in items:
        call("POST", f"/lots/{item['lot']['id']}/cancel")
        lots.remove(item["lot"]["id"])
    for lot_id in lots:
        call("DELETE", f"/lots/{lot_id}")
    for order in orders:
        call("POST", f"/orders/{order}/close")


def counts(batches):
    return Counter({key(each["beam"]): each["quantity"] for each in batches})


def listed(path):
    return counts(call("GET", path)["items"])


# It has the most cuts, of the species with the longest name.
def buy_the_largest_plan():
    log = {"species": WOOD, "grade": "A", "length_mm": 30000, "large_end_mm": 5000, "small_end_mm": 5000}
    block = {"species": WOOD, "grade": "D", "width_mm": 2000, "height_mm": 2000, "length_mm": 300}
    [order] = add_orders([{"beam": block, "quantity": 1000000}])
    lot_id, logs = offer(add_seller(), [log] * 500, price=1)
    lacking = listed("/shortages")
    plan = buy({"id": lot_id, "price": 1})
    check_plan(plan, logs, lacking)
    assert timed_get(f"/lots/{lot_id}/plan") == plan

    call("POST", f"/lots/{lot_id}/sawn", {"lines": [{"beam": block, "quantity": 5000}] * 200})
    assert listed("/stock") == {key(block): 1000000} and not listed("/incoming")
    call("POST", f"/orders/{order}/close")


# Each takes seconds to plan, so another is bought in the meantime.
def race_slow_purchases():
    lines = [line for _ in range(3) for line in lines_of([(150, 200), (100, 200)], 2000, 6000)]
    add_orders([{**line, "quantity": 1 + line["quantity"] % 30} for line in lines])
    seller = add_seller()
    lots = [offer(seller, [tapering_log() for _ in range(500)], price=1)[0] for _ in range(3)]
    lacking = listed("/shortages")

    def try_to_buy(lot_id):
        try:
            return buy({"id": lot_id, "price": 1})
        except urllib.error.HTTPError as refusal:
            assert refusal.code == 409

    started = time.monotonic()
    with ThreadPoolExecutor(6) as pool:
        plans = [plan for plan in pool.map(try_to_buy, lots * 2) if plan]
    print(f"Six purchases at once: {time.monotonic() - started:.2f} s")

    assert sorted(plan["lot"]["id"] for plan in plans) == sorted(lots)
    supplied = sum((counts(plan["supplies"]) for plan in plans), Counter())
    assert supplied == listed("/incoming") and supplied + listed("/shortages") == lacking

    for lot_id in lots:
        call("POST", f"/lots/{lot_id}/sawn", {})
    assert not listed("/incoming") and supplied + listed("/shortages") == lacking


# Several lots are planned at once, and they share one limit on memory.
def suggest_against_many_kinds():
    add_orders([line for _ in range(25) for line in lines_of([(150, 200), (100, 200)], 2000, 6000)])
    seller = add_seller()
    for count in [4, 2]:
        for _ in range(count):
            offer(seller, [tapering_log()], price=1)
        assert timed_get("/suggestion?budget=4")["price"] == 4


def run():
    for name in ["oak", urllib.request.quote(WOOD)]:
        call("PUT", f"/species/{name}", {"bark_mm": BARK})
    suggest_and_buy(25_000, 500, 200, 20)
    buy_the_largest_plan()
    race_slow_purchases()
    suggest_against_many_kinds()


if __name__ == "__main__":
    with_server(run)
