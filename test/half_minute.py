#!/usr/bin/env python3
"""Sees that suggestions against 1,000 lines of short beams fit in half a minute of four cores.

Other scripts run beside this one, so it counts the server's CPU time. slow/suggestion.py uses the
clock.
"""
import sys

sys.dont_write_bytecode = True
from largest import BARK, call, server_cpu_seconds, short_line, with_server
from purchases import suggest_and_buy


def run(lot_count):
    call("PUT", "/species/oak", {"bark_mm": BARK})
    suggest_and_buy(lot_count * 500, 500, 1000, 200, 50_000, make_line=short_line, most_seconds=120)
    used = server_cpu_seconds()
    print(f"{lot_count} lots: {used:.0f} s of CPU time", flush=True)
    assert used < 4 * 30


for lot_count in [5, 50]:
    with_server(lambda: run(lot_count))
