"""The usual requests, and a check of a plan with exact fractions."""
from collections import Counter
from fractions import Fraction
from urllib.parse import quote

from .drawn import any_price
from .server import call

WOOD = "🌳" * 60  # the longest name that a species may have
BARK, ALLOWANCE = 12, 10


def add_species(*names):
    for name in names:
        call("PUT", f"/species/{quote(name)}", {"bark_mm": BARK})


def add_seller():
    account = call("POST", "/accounts", {"name": "Seller", "role": "seller"})["id"]
    return call("POST", f"/accounts/{account}/token")["token"]


def offer(seller, logs, price=None):
    body = {"name": "Lot", "price": price or any_price(), "logs": logs}
    return call("POST", "/lots", body, seller)["id"], logs


def buy(lot):
    return call("POST", f"/lots/{lot['id']}/buy", {"price": int(lot["price"])})


# An order has at most 200 lines, so more than that make several.
def add_orders(lines):
    return [call("POST", "/orders", {"customer": "Barn Builders", "lines": lines[at:at + 200]})["id"]
            for at in range(0, len(lines), 200)]


def close_orders(orders):
    for order in orders:
        call("POST", f"/orders/{order}/close")


def key(beam):
    return tuple(sorted(beam.items()))


def counts(batches):
    return Counter({key(each["beam"]): each["quantity"] for each in batches})


def listed(path):
    return counts(call("GET", path)["items"])


def check_plan(plan, logs, lacking):
    supplied, volume = Counter(), 0
    for log, planned in zip(logs, plan["logs"], strict=True):
        used = 0
        for cut in planned["cuts"]:
            beam = cut["beam"]
            assert cut["start_mm"] == used + ALLOWANCE
            used = cut["start_mm"] + beam["length_mm"]
            assert used == cut["end_mm"] <= log["length_mm"]
            assert beam["species"] == log["species"] and log["grade"] <= beam["grade"]

            taper = Fraction(log["large_end_mm"] - log["small_end_mm"], log["length_mm"])
            wood = log["large_end_mm"] - taper * used - 2 * BARK
            assert wood > 0 and beam["width_mm"] ** 2 + beam["height_mm"] ** 2 <= wood ** 2
            supplied[key(beam)] += 1
            volume += beam["width_mm"] * beam["height_mm"] * beam["length_mm"]

    assert volume > 0 and plan["covered_m3"] * 10 ** 9 == volume
    assert supplied == {key(each["beam"]): each["quantity"] for each in plan["supplies"]}
    assert all(count <= lacking[beam] for beam, count in supplied.items())
