#!/usr/bin/env python3
"""Checks the built server's peak memory against README.md, under the most wasteful traffic.

It takes about seven minutes. After `stet build`, run it from the project's top:
    PROGRAM=tmp/main PORT=9000 PYTHONPATH=test slow/memory.py
"""
import json
import random

from harness import FULL_BOARD_MB, MARKETS, ONLY_OFFERS_MB
from harness import evenly, request, running, sized_terms, snapshot, terms


def try_every_size(has_bids, most_mb):
    """Each round leaves a few snapshots as they are, so that their pages can't be given back."""
    rng = random.Random(1)
    rows = [(market, f"S{n}".ljust(24, "X")) for n in range(15_625) for market in MARKETS]
    with running("1h") as server:
        for size in [*range(1, 17), *range(20, 65, 4)]:
            sized = sized_terms(size, size if has_bids else None)
            server.store_all(snapshot(*row, sized) for row in rows)
            rows = [row for row in rows if rng.random() > 0.01]
        server.check_peak(most_mb)


def try_coming_and_going(has_bids, most_mb):
    """Each round's stocks are new, and have names and snapshots of drawn sizes."""
    rng = random.Random(2)

    def drawn(round, n, name_size, fewest, most):
        bids = rng.randint(fewest, most) if has_bids else None
        symbol = f"{round}.{n // 16}".ljust(name_size, "X")
        return snapshot(MARKETS[n % 16], symbol, sized_terms(rng.randint(fewest, most), bids))

    with running("500ms") as server:
        for round in range(12):
            most = rng.choice([64, rng.randint(1, 64)])
            sizes = (most - rng.randint(0, most // 4), most)
            name_size = rng.randint(1, 24)
            server.store_all(drawn(round, n, name_size, *sizes) for n in range(200_000))
        server.check_peak(most_mb)


def try_waiting_orders(rate, size, most_mb):
    """A sale to just two whole bids has the longest table that the limit on work allows."""
    bids = [{"price": 9, "shares": shares, "whole": True} for shares in [440_001, 440_002]]
    sale = {"side": "sell", "quantity": 880_003}
    with running("10m") as server:
        server.store_all(snapshot(market, "DEEP") for market in MARKETS)
        server.store_all([snapshot(MARKETS[0], "LONG", terms(fee=1, lot=1, offers=[], bids=bids))])
        for symbol, order in [("DEEP", {"quantity": 100_001}), ("LONG", sale)]:
            orders = evenly(server.app, rate, 3, lambda n: request(n, symbol, order, size))
            statuses = {json.loads(reply)["status"] for _, reply in server.play(orders)}
            assert statuses and statuses <= {"ok", "too_short", "busy"}, statuses
        server.check_peak(most_mb)


for rate, figures in [(500, [175, 190, 225]), (5000, [295, 435, 780])]:
    for size, most_mb in zip([1200, 20_000, 65_507], figures):
        try_waiting_orders(rate, size, most_mb)

for attempt in [try_every_size, try_coming_and_going]:
    attempt(True, FULL_BOARD_MB)
    attempt(False, ONLY_OFFERS_MB)
