#!/usr/bin/env python3
"""Sends the built server more large orders than it can work out, and checks their prices' age."""
import json
import random
from collections import Counter
from datetime import datetime

from harness import MARKETS, evenly, request, running, snapshot, wait_until_alone

# What it may take to work out one quote and deliver it. That's about 20 ms on an idle machine, and
# an order's wait is about 700 ms.
ONE_QUOTE = 0.25


def check_ages(timed_replies, max_age):
    """Returns the previews' replies, each with its time from the first reply."""
    replies = [(at, json.loads(reply)) for at, reply in timed_replies]
    previews = [(at, reply) for at, reply in replies if "id" in reply]
    ages = []
    for at, reply in previews:
        assert reply["status"] in ["ok", "busy"], reply
        legs = reply["quote"]["split"] if reply["status"] == "ok" else []
        ages += [at - datetime.fromisoformat(leg["as_of"]).timestamp() for leg in legs]

    statuses = Counter(reply["status"] for _, reply in previews)
    print(f"{dict(statuses)}, and the oldest snapshot was {max(ages) * 1000:.0f} ms old")
    assert max(ages) <= max_age + ONE_QUOTE
    return [(at - replies[0][0], reply) for at, reply in previews]


def try_steady_overload():
    """The feed stops with the orders, so the last second's orders outlive its snapshots."""
    with running("250ms") as server:
        feed = evenly(server.feed, 1600, 8, lambda n: snapshot(MARKETS[n % 16], "ACME"))
        order = {"quantity": 100_001}
        orders = evenly(server.app, 500, 8, lambda n: request(n, "ACME", order, 20_000))
        replies = check_ages(server.play(feed, orders), 0.25)

    assert any(reply["status"] == "busy" for _, reply in replies)
    quoted = [(at, reply) for at, reply in replies if reply["status"] == "ok"]
    assert {int(at) for at, reply in quoted if reply["quote"]["shares"]} >= set(range(8))

    late = [reply for at, reply in quoted if not reply["quote"]["split"] and at > 8]
    assert late and late[-1]["stale"] == MARKETS


def try_drawn_overload(seed):
    """Orders of every kind wait, while each market sends at its own pace and then falls silent."""
    rng = random.Random(seed)
    max_age_ms = rng.randint(50, 250)

    def order(n):
        shares = rng.choice([1, 1000, rng.randint(20_000, 130_000), rng.randint(20_000, 130_000)])
        sale = {"side": "sell", "quantity": shares}
        purchases = [{"quantity": shares}, {"budget": 10 * shares}]
        sales = [sale, {**sale, "target": 9 * shares}]
        return request(n, "ACME", rng.choice(purchases + sales), 20_000)

    def feed(market):
        rate, seconds = rng.randint(5, 100), rng.uniform(1, 3)
        return evenly(server.feed, rate, seconds, lambda _: snapshot(market, "ACME"))

    with running(f"{max_age_ms}ms") as server:
        orders = evenly(server.app, rng.randint(800, 1200), 2, order)
        replies = check_ages(server.play(*map(feed, MARKETS), orders), max_age_ms / 1000)

    for _, reply in replies:
        if reply["status"] == "ok":
            assert not {leg["market"] for leg in reply["quote"]["split"]} & set(reply["stale"])


wait_until_alone()
try_steady_overload()
for seed in range(3):
    try_drawn_overload(seed)
