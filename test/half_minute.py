#!/usr/bin/env python3
"""Sees that suggestions against 1,000 lines of short beams fit in half a minute of four cores.

Other scripts run beside this one, so it counts the server's CPU time. slow/suggestion.py uses the
clock.
"""
import resource
import sys

sys.dont_write_bytecode = True
from largest import BARK, call, short_line, with_server
from purchases import suggest_and_buy


def cpu_seconds():
    usage = resource.getrusage(resource.RUSAGE_CHILDREN)
    return usage.ru_utime + usage.ru_stime


def run(lot_count):
    call("PUT", "/species/oak", {"bark_mm": BARK})
    suggest_and_buy(lot_count * 500, 500, 1000, 200, 50_000, make_line=short_line, most_seconds=120)


for lot_count in [5, 50]:
    before = cpu_seconds()
    with_server(lambda: run(lot_count))
    used = cpu_seconds() - before
    print(f"{lot_count} lots: {used:.0f} s of CPU time", flush=True)
    assert used < 4 * 30
