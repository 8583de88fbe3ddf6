#!/usr/bin/env python3
"""Sees that no logs which a seller might offer would keep the ranking from being answered.

A seller may offer 25,000 logs. Ordinary ones are ranked in about a second, and a ranking has two
minutes. So no log may take over 100 times the CPU time of an ordinary one, on whatever machine
this is.
"""
import sys
from itertools import product

sys.dont_write_bytecode = True
from largest import BARK, add_seller, any_line, any_log, call, check_plan, key, offer, rng
from largest import server_cpu_seconds, with_server

MOST_TIMES_ORDINARY = 100


# It tries again while it's over `enough`, since the machine may have been busy.
def seconds_per_log(logs, lines, enough):
    order = call("POST", "/orders", {"customer": "Barn Builders", "lines": lines})["id"]
    lot_id, _ = offer(add_seller(), logs)
    times = []
    while len(times) < 5 and all(each > enough for each in times):
        started = server_cpu_seconds()
        plan = call("GET", f"/lots/{lot_id}/plan")
        times.append((server_cpu_seconds() - started) / len(logs))

    lacking = {key(each["beam"]): each["quantity"] for each in call("GET", "/shortages")["items"]}
    check_plan(plan, logs, lacking)
    call("POST", f"/orders/{order}/close")
    return min(times)


def tapering_log():
    return {"species": "oak", "grade": "A", "length_mm": 30000,
            "large_end_mm": rng.randint(400, 900), "small_end_mm": rng.randint(200, 270)}


def cylinder():
    return {**tapering_log(), "length_mm": rng.randint(29000, 30000),
            "large_end_mm": 600, "small_end_mm": 600}


def long_log():
    return {**any_log("oak"), "length_mm": rng.randint(12000, 30000)}


def lines_of(sections, shortest, longest):
    return [{"beam": {"species": "oak", "grade": rng.choice("CD"), "width_mm": width,
                      "height_mm": height, "length_mm": rng.randint(shortest, longest)},
             "quantity": rng.randint(1, 200)} for width, height in rng.choices(sections, k=200)]


def any_sections(count):
    return [(rng.randint(50, 200), rng.randint(100, 250)) for _ in range(count)]


def cases():
    lines = lines_of([(150, 200), (100, 200)], 2000, 6000)
    yield "long tapering logs, two sections", [tapering_log() for _ in range(40)], lines

    lengths = [(300, 600), (300, 2000), (2000, 6000), (300, 15000)]
    for make_log, count, span in product([long_log, cylinder, tapering_log], [1, 2, 5, 200], lengths):
        name = f"{make_log.__name__}, {count} sections, lengths {span}"
        yield name, [make_log() for _ in range(20)], lines_of(any_sections(count), *span)


# A ranking plans several lots at once, and they share one limit on memory.
def rank_against_many_kinds(sections):
    orders = [call("POST", "/orders", {"customer": "Barn Builders", "lines": lines})["id"]
              for lines in [lines_of(sections, 2000, 6000) for _ in range(25)]]
    seller = add_seller()
    lots = [offer(seller, [tapering_log() for _ in range(3)])[0] for _ in range(8)]
    covered = {place["lot"]["id"]: place["covered_m3"] for place in call("GET", "/ranking")["items"]}
    assert sorted(covered) == sorted(lots) and min(covered.values()) > 0

    for order in orders:
        call("POST", f"/orders/{order}/close")
    for lot_id in lots:
        call("DELETE", f"/lots/{lot_id}")


def run():
    call("PUT", "/species/oak", {"bark_mm": BARK})
    for count in [2, 20, 5000]:
        rank_against_many_kinds(any_sections(count))

    ordinary = seconds_per_log(
        [any_log("oak") for _ in range(500)], [any_line("oak") for _ in range(200)], enough=0)

    too_slow = []
    for name, logs, lines in cases():
        ratio = seconds_per_log(logs, lines, MOST_TIMES_ORDINARY * ordinary) / ordinary
        print(f"{name}: {ratio:.0f} times an ordinary log", flush=True)
        if ratio > MOST_TIMES_ORDINARY:
            too_slow.append(round(ratio))

    assert not too_slow, f"some logs took {too_slow} times as long as an ordinary one"


if __name__ == "__main__":
    with_server(run)
