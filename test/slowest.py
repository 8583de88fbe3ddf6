#!/usr/bin/env python3
"""Sees that no logs which a seller might offer would keep the ranking from being answered.

A seller may offer 25,000 logs. Ordinary ones are ranked in about a second, and a ranking has two
minutes. So no log may take over 100 times the CPU time of an ordinary one, on whatever machine
this is.
"""
from itertools import product

from helpers.drawn import any_line, any_log, lines_of, rng, tapering_log
from helpers.mill import add_orders, add_seller, add_species, check_plan, close_orders, listed, offer
from helpers.server import call, server_cpu_seconds, with_server

MOST_TIMES_ORDINARY = 100


# It tries again while it's over `enough`, since the machine may have been busy.
def seconds_per_log(logs, lines, enough):
    orders = add_orders(lines)
    lot_id, _ = offer(add_seller(), logs)
    times = []
    while len(times) < 5 and all(each > enough for each in times):
        started = server_cpu_seconds()
        plan = call("GET", f"/lots/{lot_id}/plan")
        times.append((server_cpu_seconds() - started) / len(logs))

    lacking = listed("/shortages")
    check_plan(plan, logs, lacking)
    close_orders(orders)
    return min(times)


def cylinder():
    return {**tapering_log(), "length_mm": rng.randint(29000, 30000),
            "large_end_mm": 600, "small_end_mm": 600}


def log_of_12_to_30_m():
    return {**any_log("oak"), "length_mm": rng.randint(12000, 30000)}


def any_sections(count):
    return [(rng.randint(50, 200), rng.randint(100, 250)) for _ in range(count)]


def cases():
    lines = lines_of([(150, 200), (100, 200)], 2000, 6000)
    yield "long tapering logs, two sections", [tapering_log() for _ in range(40)], lines

    lengths = [(300, 600), (300, 2000), (2000, 6000), (300, 15000)]
    shapes = [log_of_12_to_30_m, cylinder, tapering_log]
    for make_log, count, span in product(shapes, [1, 2, 5, 200], lengths):
        name = f"{make_log.__name__}, {count} sections, lengths {span}"
        yield name, [make_log() for _ in range(20)], lines_of(any_sections(count), *span)


# A ranking plans several lots at once, and they share one limit on memory.
def rank_against_many_kinds(sections):
    orders = add_orders([line for _ in range(25) for line in lines_of(sections, 2000, 6000)])
    seller = add_seller()
    lots = [offer(seller, [tapering_log() for _ in range(3)])[0] for _ in range(8)]
    covered = {place["lot"]["id"]: place["covered_m3"] for place in call("GET", "/ranking")["items"]}
    assert sorted(covered) == sorted(lots) and min(covered.values()) > 0

    close_orders(orders)
    for lot_id in lots:
        call("DELETE", f"/lots/{lot_id}")


def run():
    add_species("oak")
    for count in [2, 20, 5000]:
        rank_against_many_kinds(any_sections(count))

    ordinary = seconds_per_log(
        [any_log("oak") for _ in range(500)], [any_line("oak") for _ in range(200)], enough=0)

    too_slow = []
    for name, logs, lines in cases():
        ratio = seconds_per_log(logs, lines, MOST_TIMES_ORDINARY * ordinary) / ordinary
        print(f"{name}: {ratio:.0f} times an ordinary log", flush=True)
        if ratio > MOST_TIMES_ORDINARY:
            too_slow.append(round(ratio))

    assert not too_slow, f"some logs took {too_slow} times as long as an ordinary one"


with_server(run)
