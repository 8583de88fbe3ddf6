"""Times a suggestion, and buys what it says."""
import time

from .drawn import any_line, any_log, rng
from .mill import add_orders, add_seller, buy, close_orders, offer
from .server import call, timed_get


# The largest budget is the slowest, since every lot still fits it after each purchase. Lots of
# one price are slower too, since few can be passed over as too dear.
def suggest_and_buy(log_count, lot_size, kinds, most_of_each, price=None, budget=1_000_000_000,
                    make_line=any_line, make_log=any_log, most_seconds=30):
    print(f"{log_count} logs in lots of {lot_size}, against up to {most_of_each} of {kinds} kinds")
    orders = add_orders(
        [{**make_line("oak"), "quantity": rng.randint(1, most_of_each)} for _ in range(kinds)])
    lots = set()
    for i in range(log_count // lot_size):
        seller = add_seller() if i % 50 == 0 else seller
        lots.add(offer(seller, [make_log("oak") for _ in range(lot_size)], price)[0])

    timed_get("/ranking")
    started = time.monotonic()
    suggestion = timed_get(f"/suggestion?budget={budget}")
    assert time.monotonic() - started < most_seconds

    items = suggestion["items"]
    assert 1 <= len(items) <= 10
    assert sum(item["lot"]["price"] for item in items) == suggestion["price"] <= budget
    assert sum(item["covered_m3"] for item in items) == suggestion["covered_m3"]
    for item in items:
        assert buy(item["lot"])["covered_m3"] == item["covered_m3"]

    for item in items:
        call("POST", f"/lots/{item['lot']['id']}/cancel")
        lots.remove(item["lot"]["id"])
    for lot_id in lots:
        call("DELETE", f"/lots/{lot_id}")
    close_orders(orders)
