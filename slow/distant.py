#!/usr/bin/env python3
"""Times a ranking and a suggestion of 25,000 lots, with the database 1 ms away. After `stet build`:

    DATA=$(mktemp -d) kit/bin/with-database slow/distant.py 2> /dev/null
"""
import os
import socket
import threading
import time
from concurrent.futures import ThreadPoolExecutor
from contextlib import suppress
from urllib.parse import urlsplit

import by_hand  # This has to come before the helpers.
from helpers.drawn import any_line, any_log, rng
from helpers.mill import add_orders, add_seller, add_species, offer
from helpers.server import call, with_server

is_distant = threading.Event()


def relay(source, target, is_to_database):
    target.setsockopt(socket.IPPROTO_TCP, socket.TCP_NODELAY, 1)
    with suppress(OSError):
        while message := source.recv(1 << 16):
            if is_to_database and is_distant.is_set():
                time.sleep(0.001)
            target.sendall(message)
        target.shutdown(socket.SHUT_WR)


def serve_proxy(listener, address):
    while True:
        server, database = listener.accept()[0], socket.create_connection(address)
        for args in [(server, database, True), (database, server, False)]:
            threading.Thread(target=relay, args=args, daemon=True).start()


def start_proxy():
    url, listener = urlsplit(os.environ["DATABASE_URL"]), socket.create_server(("127.0.0.1", 0))
    threading.Thread(target=serve_proxy, args=(listener, (url.hostname, url.port)), daemon=True).start()
    login = url.netloc.rpartition("@")[0]
    os.environ["DATABASE_URL"] = url._replace(netloc=f"{login}@127.0.0.1:{listener.getsockname()[1]}").geturl()


def offer_all(lots):
    seller = add_seller()
    for log, price in lots:
        offer(seller, [log], price)


def timed(path):
    started = time.monotonic()
    return call("GET", path), time.monotonic() - started


def run():
    add_species("oak")
    add_orders([any_line("oak") for _ in range(200)])
    with ThreadPoolExecutor(4) as pool:
        lots = [[(any_log("oak"), rng.randint(50, 150)) for _ in range(50)] for _ in range(500)]
        list(pool.map(offer_all, lots))

    for path in ["/ranking", "/suggestion?budget=30000"]:
        is_distant.clear()
        near, near_seconds = timed(path)
        is_distant.set()
        far, far_seconds = timed(path)
        print(f"GET {path}: {near_seconds:.2f} s, and {far_seconds:.2f} s with the delay", flush=True)
        assert far == near and far_seconds < near_seconds + 1


start_proxy()
with_server(run)
