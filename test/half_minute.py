#!/usr/bin/env python3
"""Sees that suggestions against 1,000 lines of short beams fit in half a minute of four cores.

Other scripts run beside this one, so it counts the server's CPU time. slow/suggestion.py uses the
clock.
"""
from helpers.drawn import short_line
from helpers.mill import add_species
from helpers.server import server_cpu_seconds, with_server
from helpers.suggestions import drawn_lines, drawn_lots, suggest_and_buy


def run(lot_count):
    add_species("oak")
    lines = drawn_lines(kinds=1000, most_of_each=200, make_line=short_line)
    suggest_and_buy(lines, drawn_lots(log_count=lot_count * 500, price=50_000), most_seconds=120)
    used = server_cpu_seconds()
    print(f"{lot_count} lots: {used:.0f} s of CPU time", flush=True)
    assert used < 4 * 30


for lot_count in [5, 50]:
    with_server(lambda: run(lot_count))
