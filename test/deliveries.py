#!/usr/bin/env python3
"""Has the built server deliver its largest order, and many orders at once."""
import time
import urllib.error
import urllib.request
from collections import Counter
from concurrent.futures import ThreadPoolExecutor

from helpers.drawn import rng
from helpers.mill import WOOD, add_orders, add_species, counts, key, listed
from helpers.server import call, with_server


def beam(length_mm, grade, species="oak"):
    return {"species": species, "grade": grade, "width_mm": 150, "height_mm": 200, "length_mm": length_mm}


def whole_stock():
    stock, path = Counter(), "/stock"
    while path:
        page = call("GET", path)
        stock += counts(page["items"])
        path = page.get("next") and f"/stock?after={urllib.request.quote(page['next'])}"
    return stock


# Each of its 200 lines takes beams of all four grades, of the species with the longest name.
def deliver_the_largest_order():
    lengths = range(1000, 1200)
    for length in lengths:
        for grade in "ABCD":
            quantity = 1_000_000 if grade == "A" else 250_000
            call("PUT", "/stock", {"beam": beam(length, grade, WOOD), "quantity": quantity})
    [order] = add_orders([{"beam": beam(length, "D", WOOD), "quantity": 1_000_000} for length in lengths])

    started = time.monotonic()
    items = call("POST", f"/orders/{order}/deliver")["items"]
    print(f"The largest order: {time.monotonic() - started:.2f} s")
    assert items == [{"beam": beam(length, grade, WOOD), "quantity": 250_000}
                     for length in lengths for grade in "ABCD"]
    assert whole_stock() == {key(beam(length, "A", WOOD)): 750_000 for length in lengths}


def try_to_deliver(order):
    try:
        return counts(call("POST", f"/orders/{order}/deliver")["items"])
    except urllib.error.HTTPError as refusal:
        assert refusal.code == 409, refusal.code


# The stock fills 30 of the 50 orders, which list the same beams in different orders.
def race_for_the_stock():
    lines = [{"beam": beam(length, "B"), "quantity": 2} for length in range(2000, 2020)]
    for line in lines:
        for grade in "AB":
            call("PUT", "/stock", {"beam": {**line["beam"], "grade": grade}, "quantity": 30})
    orders = [add_orders(rng.sample(lines, len(lines)))[0] for _ in range(50)]
    requests = rng.sample(orders * 2, 100)
    stock, lacking = whole_stock(), listed("/shortages")

    started = time.monotonic()
    with ThreadPoolExecutor(20) as pool:
        replies = list(pool.map(try_to_deliver, requests))
    print(f"100 deliveries, 20 at once: {time.monotonic() - started:.2f} s")

    delivered = sorted(order for order, taken in zip(requests, replies) if taken)
    closed = [order for order in orders if call("GET", f"/orders/{order}")["status"] == "closed"]
    assert len(delivered) == 30 and delivered == closed
    assert sum(filter(None, replies), whole_stock()) == stock
    assert listed("/shortages") == lacking


def run():
    add_species("oak", WOOD)
    deliver_the_largest_order()
    race_for_the_stock()


with_server(run)
