#!/usr/bin/env python3
"""Sends the built server its largest lots and orders, and checks its plans with exact fractions."""
import ctypes
import json
import os
import random
import subprocess
import time
import urllib.error
import urllib.request
from collections import Counter
from concurrent.futures import ThreadPoolExecutor
from decimal import Decimal
from fractions import Fraction

ADMIN = "the-admin-token-for-this-script"
WOOD = "🌳" * 60
BARK, ALLOWANCE = 12, 10
rng = random.Random(1)
server_clock = ctypes.c_int()


def call(method, path, body=None, token=ADMIN):
    data = None if body is None else json.dumps(body).encode()
    headers = {"authorization": f"Bearer {token}", "content-type": "application/json"}
    request = urllib.request.Request(os.environ["URL"] + path, data, headers, method=method)
    with urllib.request.urlopen(request, timeout=120) as reply:
        return json.loads(reply.read() or "null", parse_float=Decimal)


def timed_get(path):
    started = time.monotonic()
    reply = call("GET", path)
    print(f"GET {path}: {time.monotonic() - started:.2f} s", flush=True)
    return reply


# Since the server started. Other scripts run beside this one, and can make a request take several
# times as long by the clock, but they hardly change this.
def server_cpu_seconds():
    return time.clock_gettime(server_clock.value)


def wait_until_up():
    for _ in range(600):
        try:
            return call("GET", "/species")
        except urllib.error.URLError:
            time.sleep(0.1)
    raise SystemExit("the server didn't start")


def any_log(species):
    small = rng.randint(180, 500)
    return {"species": species, "grade": rng.choice("ABCD"), "length_mm": rng.randint(3000, 12000),
            "large_end_mm": small + rng.randint(0, 150), "small_end_mm": small}


def any_line(species):
    beam = {"species": species, "grade": rng.choice("ABCD"), "width_mm": rng.randint(50, 150),
            "height_mm": rng.randint(150, 400), "length_mm": rng.randint(1000, 8000)}
    return {"beam": beam, "quantity": rng.randint(1, 20)}


SECTIONS = [(50, 150), (75, 200), (100, 100), (100, 250), (150, 150)]


# Many short lengths of a few sections give the most near ties to tell apart.
def short_line(species):
    line, (width, height) = any_line(species), rng.choice(SECTIONS)
    line["beam"].update(width_mm=width, height_mm=height, length_mm=rng.randint(300, 2000))
    return {**line, "quantity": rng.randint(1, 200)}


def key(beam):
    return tuple(sorted(beam.items()))


def check_plan(plan, logs, lacking):
    supplied, volume = Counter(), 0
    for log, planned in zip(logs, plan["logs"], strict=True):
        used = 0
        for cut in planned["cuts"]:
            beam = cut["beam"]
            assert cut["start_mm"] == used + ALLOWANCE
            used = cut["start_mm"] + beam["length_mm"]
            assert used == cut["end_mm"] <= log["length_mm"]
            assert beam["species"] == log["species"] and log["grade"] <= beam["grade"]

            taper = Fraction(log["large_end_mm"] - log["small_end_mm"], log["length_mm"])
            wood = log["large_end_mm"] - taper * used - 2 * BARK
            assert wood > 0 and beam["width_mm"] ** 2 + beam["height_mm"] ** 2 <= wood ** 2
            supplied[key(beam)] += 1
            volume += beam["width_mm"] * beam["height_mm"] * beam["length_mm"]

    assert volume > 0 and plan["covered_m3"] * 10 ** 9 == volume
    assert supplied == {key(each["beam"]): each["quantity"] for each in plan["supplies"]}
    assert all(count <= lacking[beam] for beam, count in supplied.items())


def add_seller():
    account = call("POST", "/accounts", {"name": "Seller", "role": "seller"})["id"]
    return call("POST", f"/accounts/{account}/token")["token"]


def offer(seller, logs, price=None):
    body = {"name": "Lot", "price": price or rng.randint(1000, 90000), "logs": logs}
    return call("POST", "/lots", body, seller)["id"], logs


def run():
    for name in ["oak", "ash", "fir", urllib.request.quote(WOOD)]:
        call("PUT", f"/species/{name}", {"bark_mm": BARK})

    # A seller's whole quota: the longest body, the lot with the most cuts, and 48 full ones.
    seller = add_seller()
    giant = {"species": "ash", "grade": "A", "length_mm": 30000,
             "large_end_mm": 5000, "small_end_mm": 5000}
    lots = [offer(seller, [any_log(WOOD) for _ in range(500)]), offer(seller, [giant] * 500)]
    lots += [offer(seller, [any_log("oak") for _ in range(500)]) for _ in range(48)]

    # Half a million logs in all, which is past a request's usual limit on CPU time.
    firs = [any_log("fir") for _ in range(500)]
    for _ in range(19):
        seller = add_seller()
        lots += [offer(seller, firs) for _ in range(50)]

    block = {"species": "ash", "grade": "D", "width_mm": 2000, "height_mm": 2000, "length_mm": 300}
    orders = [[any_line(WOOD) for _ in range(200)], [{"beam": block, "quantity": 1000000}] * 200]
    orders += [[any_line("fir") for _ in range(20)]]
    orders += [[any_line("oak") for _ in range(200)] for _ in range(5)]
    for lines in orders:
        call("POST", "/orders", {"customer": "Barn Builders", "lines": lines})
    for line in orders[-1][:50]:
        call("PUT", "/stock", line)

    lacking = {key(each["beam"]): each["quantity"] for each in timed_get("/shortages")["items"]}
    assert all(key(line["beam"]) not in lacking for line in orders[-1][:50])

    with ThreadPoolExecutor() as pool:
        rankings = list(pool.map(timed_get, ["/ranking"] * 2))
    assert rankings[0] == rankings[1]

    places = rankings[0]["items"]
    values = [Fraction(place["covered_m3"]) / Fraction(place["lot"]["price"]) for place in places]
    assert len(places) == len(lots) and values == sorted(values, reverse=True)

    covered = {place["lot"]["id"]: place["covered_m3"] for place in places}
    for lot_id, logs in lots[:3]:
        assert timed_get(f"/lots/{lot_id}")["logs"] == logs
        plan = timed_get(f"/lots/{lot_id}/plan")
        check_plan(plan, logs, lacking)
        assert plan["covered_m3"] == covered[lot_id]


def with_server(scene):
    server = subprocess.Popen([os.environ["PROGRAM"]], env={**os.environ, "ADMIN_TOKEN": ADMIN})
    try:
        error = ctypes.CDLL(None).clock_getcpuclockid(server.pid, ctypes.byref(server_clock))
        assert not error, os.strerror(error)
        wait_until_up()
        scene()
    finally:
        server.terminate()
        server.wait()


if __name__ == "__main__":
    with_server(run)
