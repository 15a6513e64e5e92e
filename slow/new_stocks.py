#!/usr/bin/env python3
"""Sends a full board new stocks, 10,000 a second, and checks that nothing is held up.

It takes five minutes, and needs an idle machine. After `stet build`, run it from the project's top:
    PROGRAM=tmp/main PORT=9000 PYTHONPATH=test slow/new_stocks.py
"""
import json
import time
from collections import Counter

from harness import FULL_BOARD_MB, MARKETS, evenly, request, running, snapshot

# A pause of 25 ms would overflow the feed's socket.
LONGEST_WAIT = 0.02


def send_new_stocks(server, seconds):
    sent_at = {}

    def ask(n):
        sent_at[str(n)] = time.time()
        return request(n, "NEW0", {"quantity": 1})

    feed = evenly(server.feed, 10_000, seconds, lambda n: snapshot(MARKETS[n % 16], f"NEW{n}"))
    statuses, longest = Counter(), 0
    for at, datagram in server.play(feed, evenly(server.app, 200, seconds, ask)):
        reply = json.loads(datagram)
        statuses[reply["status"]] += 1
        if "id" in reply:
            longest = max(longest, at - sent_at[reply["id"]])

    print(f"{dict(statuses)}, and the longest wait was {longest * 1000:.1f} ms")
    assert statuses == {"stored": 10_000 * seconds, "ok": 200 * seconds}
    assert longest < LONGEST_WAIT
    server.check_peak(FULL_BOARD_MB)


def try_outage():
    with running("40s") as server:
        server.fill(lambda: (64, 64))
        time.sleep(41)
        send_new_stocks(server, 1)


def try_steady_feed(max_age):
    with running(max_age) as server:
        send_new_stocks(server, 80)


try_outage()
try_steady_feed(None)
try_steady_feed("20s")
