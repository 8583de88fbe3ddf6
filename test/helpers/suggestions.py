"""Draws a market of oak, times a suggestion for it, and buys what that says."""
import time

from .drawn import any_line, any_log, any_price, rng
from .mill import add_orders, add_seller, buy, close_orders, offer
from .server import call, timed_get

# The largest budget is the slowest, since every lot still fits it after each purchase.
BUDGET = 1_000_000_000


def drawn_lines(*, kinds, most_of_each, make_line=any_line):
    return [{**make_line("oak"), "quantity": rng.randint(1, most_of_each)} for _ in range(kinds)]


# Returns each lot's logs and price. Lots of one price are slower, since few can be passed over as
# too dear.
def drawn_lots(*, log_count, lot_size=500, price=None, make_log=any_log):
    return [([make_log("oak") for _ in range(lot_size)], price or any_price())
            for _ in range(log_count // lot_size)]


# It leaves no order open and no lot on offer.
def suggest_and_buy(lines, lots, *, most_seconds=30):
    print(f"{len(lots)} lots of {len(lots[0][0])} logs, against {len(lines)} lines")
    orders, offered = add_orders(lines), set()
    for i, (logs, price) in enumerate(lots):
        seller = add_seller() if i % 50 == 0 else seller
        offered.add(offer(seller, logs, price)[0])

    timed_get("/ranking")
    started = time.monotonic()
    suggestion = timed_get(f"/suggestion?budget={BUDGET}")
    assert time.monotonic() - started < most_seconds

    items = suggestion["items"]
    assert 1 <= len(items) <= 10
    assert sum(item["lot"]["price"] for item in items) == suggestion["price"] <= BUDGET
    assert sum(item["covered_m3"] for item in items) == suggestion["covered_m3"]
    for item in items:
        assert buy(item["lot"])["covered_m3"] == item["covered_m3"]

    for item in items:
        call("POST", f"/lots/{item['lot']['id']}/cancel")
        offered.remove(item["lot"]["id"])
    for lot_id in offered:
        call("DELETE", f"/lots/{lot_id}")
    close_orders(orders)
