#!/usr/bin/env python3
"""Times suggestions among 25,000 logs, and buys what they say. After `stet build`:

    DATA=$(mktemp -d) kit/bin/with-database slow/suggestion.py 2> /dev/null
"""
from itertools import cycle, product

import by_hand  # This has to come before the helpers.
from helpers.drawn import any_line, any_log, rng, short_line
from helpers.mill import add_species
from helpers.server import with_server
from helpers.suggestions import drawn_lines, drawn_lots, suggest_and_buy


def line_maker(section_count, shortest, longest):
    sections = [(rng.randint(50, 150), rng.randint(100, 300)) for _ in range(section_count)]

    def make_line(species):
        line, (width, height) = any_line(species), rng.choice(sections)
        line["beam"].update(width_mm=width, height_mm=height, length_mm=rng.randint(shortest, longest))
        return line
    return make_line


# Five lots are tried in every order, and fifty at one price are nearly all planned at each step.
def try_drawn_order_books():
    for section_count, span in product([1, 5, 1000], [(300, 600), (300, 2000), (1000, 8000)]):
        print(f"{section_count} sections, in lengths of {span}:")
        make_line = line_maker(section_count, *span)
        for log_count in [2_500, 25_000]:
            lines = drawn_lines(kinds=1000, most_of_each=rng.choice([50, 200, 500]), make_line=make_line)
            suggest_and_buy(lines, drawn_lots(log_count=log_count, price=50_000))


def run():
    add_species("oak")
    try_drawn_order_books()

    print("Short lengths of five sections:")
    for log_count, lot_size in [(2_500, 500), (25_000, 500), (25_000, 25), (25_000, 6)]:
        suggest_and_buy(drawn_lines(kinds=1000, most_of_each=200, make_line=short_line),
                        drawn_lots(log_count=log_count, lot_size=lot_size, price=50_000))

    print("Fifty lots of the same logs:")
    logs = cycle([any_log("oak") for _ in range(500)])
    make_line = line_maker(section_count=1000, shortest=300, longest=2000)
    suggest_and_buy(drawn_lines(kinds=1000, most_of_each=200, make_line=make_line),
                    drawn_lots(log_count=25_000, price=50_000, make_log=lambda _: next(logs)))

    for kinds, most_of_each in [(200, 20), (200, 200), (1000, 20)]:
        for lot_size, price in product([500, 25, 6], [None, 1000]):
            print(f"Up to {most_of_each} each of mixed sections, at {price or 'any price'}:")
            suggest_and_buy(drawn_lines(kinds=kinds, most_of_each=most_of_each),
                            drawn_lots(log_count=25_000, lot_size=lot_size, price=price))

    print("Five lots, which are tried in every order:")
    for kinds, most_of_each in [(200, 200), (1000, 20)]:
        suggest_and_buy(drawn_lines(kinds=kinds, most_of_each=most_of_each), drawn_lots(log_count=2_500))

    print("Past 1,000 lines, where the half minute isn't promised:")
    for log_count in [2_500, 25_000]:
        suggest_and_buy(drawn_lines(kinds=3000, most_of_each=200, make_line=short_line),
                        drawn_lots(log_count=log_count, price=50_000), most_seconds=120)
    for kinds in [3000, 5000, 10_000]:
        suggest_and_buy(drawn_lines(kinds=kinds, most_of_each=20),
                        drawn_lots(log_count=25_000, price=50_000), most_seconds=120)


with_server(run)
