#!/usr/bin/env python3
"""Times suggestions among 25,000 logs, and buys what they say. After `stet build`:

    DATA=$(mktemp -d) kit/bin/with-database slow/suggestion.py 2> /dev/null
"""
from itertools import cycle, product

import by_hand  # This has to come before the helpers.
from helpers.drawn import any_line, any_log, rng, short_line
from helpers.mill import add_species
from helpers.server import with_server
from helpers.suggestions import suggest_and_buy


def drawn_lines(section_count, shortest, longest):
    sections = [(rng.randint(50, 150), rng.randint(100, 300)) for _ in range(section_count)]

    def make_line(species):
        line, (width, height) = any_line(species), rng.choice(sections)
        line["beam"].update(width_mm=width, height_mm=height, length_mm=rng.randint(shortest, longest))
        return line
    return make_line


# Five lots are tried in every order, and fifty at one price are nearly all planned at each step.
def try_drawn_order_books():
    for section_count, span in product([1, 5, 1000], [(300, 600), (300, 2000), (1000, 8000)]):
        print(f"{section_count} sections, in lengths of {span}:")
        make_line = drawn_lines(section_count, *span)
        for log_count in [2_500, 25_000]:
            suggest_and_buy(log_count, 500, 1000, rng.choice([50, 200, 500]), 50_000, make_line=make_line)


def run():
    add_species("oak")
    try_drawn_order_books()
    print("Short lengths of five sections:")
    for log_count, lot_size in [(2_500, 500), (25_000, 500), (25_000, 25), (25_000, 6)]:
        suggest_and_buy(log_count, lot_size, 1000, 200, 50_000, make_line=short_line)
    print("Fifty lots of the same logs:")
    logs = cycle([any_log("oak") for _ in range(500)])
    suggest_and_buy(25_000, 500, 1000, 200, 50_000, make_line=drawn_lines(1000, 300, 2000),
                    make_log=lambda _: next(logs))
    print("Mixed sections:")
    for kinds, most_of_each in [(200, 20), (200, 200), (1000, 20)]:
        for lot_size in [500, 25, 6]:
            suggest_and_buy(25_000, lot_size, kinds, most_of_each)
            print("The same, at one price:")
            suggest_and_buy(25_000, lot_size, kinds, most_of_each, price=1000)
    print("Five lots, which are tried in every order:")
    suggest_and_buy(2_500, 500, 200, 200)
    suggest_and_buy(2_500, 500, 1000, 20)
    print("Past 1,000 lines, where the half minute isn't promised:")
    for log_count in [2_500, 25_000]:
        suggest_and_buy(log_count, 500, 3000, 200, 50_000, make_line=short_line, most_seconds=120)
    for kinds in [3000, 5000, 10_000]:
        suggest_and_buy(25_000, 500, kinds, 20, 50_000, most_seconds=120)


with_server(run)
