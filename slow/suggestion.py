#!/usr/bin/env python3
"""Times suggestions among 25,000 logs, and buys what they say. After `stet build`:

    DATA=$(mktemp -d) kit/bin/with-database slow/suggestion.py 2> /dev/null
"""
import os
import sys
from pathlib import Path

top = Path(__file__).resolve().parent.parent
sys.path.insert(0, str(top / "test"))
from largest import BARK, call, with_server
from purchases import suggest_and_buy

os.environ.setdefault("PROGRAM", str(top / "tmp" / "main"))
os.environ.setdefault("URL", f"http://127.0.0.1:{os.environ.get('PORT', 8080)}")


def run():
    call("PUT", "/species/oak", {"bark_mm": BARK})
    for kinds, most_of_each in [(200, 20), (200, 200), (1000, 20)]:
        for lot_size in [500, 25, 6]:
            suggest_and_buy(25_000, lot_size, kinds, most_of_each)
            print("The same, at one price:")
            suggest_and_buy(25_000, lot_size, kinds, most_of_each, price=1000)
    print("Five lots, which are tried in every order:")
    suggest_and_buy(2_500, 500, 200, 200)
    suggest_and_buy(2_500, 500, 1000, 20)


with_server(run)
