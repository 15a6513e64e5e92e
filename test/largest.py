#!/usr/bin/env python3
"""Runs the built server on real sockets, with the largest books and orders and under a flood.

Each quote is checked against the snapshots with Python's own decimals.
"""
import json
import random
import select
import time
from decimal import Decimal

from harness import FEED_PORT, MAX_DATAGRAM, PREVIEW_PORT
from harness import connect, receive, request, running, snapshot, terms, timestamp

LONGEST_NAMES = [f"M{n:02}".ljust(24, "X") for n in range(16)]
LONGEST_ID = "i" * 64


def store_books(server, symbol, make_book):
    """Gives every market a snapshot of the symbol, and returns their books by market."""
    books = {market: make_book() for market in LONGEST_NAMES}
    longest_time = timestamp(time.time()).replace("+00:00", "999Z")
    for market, book in books.items():
        server.store_all([snapshot(market, symbol, terms(**book), longest_time)])
    return json.loads(json.dumps(books), parse_float=Decimal)


def check(quote, order, books):
    """A sale's cost is counted as minus its proceeds."""
    is_sale = order.get("side") == "sell"
    entry, total, sign = ("bid", "proceeds", -1) if is_sale else ("offer", "cost", 1)
    shares = cost = 0
    assert len({leg["market"] for leg in quote["split"]}) == len(quote["split"])
    for leg in quote["split"]:
        book = books[leg["market"]]
        assert len({fill[entry] for fill in leg["fills"]}) == len(leg["fills"])
        assert leg[total] > 0
        cost += book["fee"]
        for fill in leg["fills"]:
            offer = book[entry + "s"][fill[entry]]
            assert 0 < fill["shares"] <= offer["shares"] and fill["shares"] % book["lot"] == 0
            assert fill["shares"] == offer["shares"] or not offer.get("whole")
            assert fill["price"] == offer["price"]
            assert sign * offer["price"] <= sign * order.get("limit", offer["price"])
            shares += fill["shares"]
            cost += sign * fill["shares"] * offer["price"]

    commission = order.get("commission", 0) if shares else 0
    cost += commission
    assert quote.get("commission") == (commission if "commission" in order else None)
    assert quote["fees"] == commission + sum(books[leg["market"]]["fee"] for leg in quote["split"])
    assert quote[total] > 0 or shares == 0
    assert (quote["shares"], quote[total]) == (shares, sign * cost)
    if "target" in order:
        assert shares <= order["quantity"]
        assert quote["shortfall"] == max(order["target"] - quote["proceeds"], 0)
    elif "quantity" in order:
        assert quote["unfilled_shares"] == order["quantity"] - shares >= 0
    else:
        assert quote["unspent_budget"] == order["budget"] - cost >= 0


def checked_reply(server, symbol, order, books):
    started = time.monotonic()
    reply = server.ask(request(LONGEST_ID, symbol, order, MAX_DATAGRAM))
    elapsed = time.monotonic() - started
    assert reply["status"] == "ok" and reply["stale"] == [], reply
    check(reply["quote"], order, books)
    print(f"{symbol} {order}: {elapsed * 1000:.0f} ms, is_best {reply['is_best']}")
    return reply


def random_book(rng, most_shares, whole_odds):
    offers = [
        {
            "price": rng.randint(1_000_000, 1_010_000) / 10_000,
            "shares": rng.randint(1, most_shares),
            "whole": rng.random() < whole_odds,
        }
        for _ in range(64)
    ]
    return {"fee": rng.randint(0, 500) / 100, "lot": rng.choice([1, 1, 10, 100]), "offers": offers}


def try_full_books(server):
    rng = random.Random(1)
    kinds = [("MIXED", 900, 0.2), ("ALL_WHOLE", 10**6, 1), ("DEEP", 10**8, 0)]
    for symbol, most_shares, whole_odds in kinds:
        books = store_books(server, symbol, lambda: random_book(rng, most_shares, whole_odds))
        for quantity in [100, 1000, 5001, 100_001, 10**8]:
            checked_reply(server, symbol, {"quantity": quantity}, books)
            checked_reply(server, symbol, {"budget": quantity * 100, "limit": 100.5}, books)
        checked_reply(server, symbol, {"budget": 10**12}, books)
        for goal in [{"quantity": 10**8}, {"budget": 10**12}, {"budget": 2 * 10**6}, {"budget": 1}]:
            checked_reply(server, symbol, {**goal, "commission": 10**6}, books)


def try_eight_blocks(server):
    """One market has eight whole offers or odd lots, and the rest are full of round lots."""
    rng = random.Random(3)
    wholes = [{"price": 100, "shares": 10**6 + n, "whole": True} for n in range(8)]
    lots = [{"price": 100, "shares": 8_000_008}]
    for symbol, lot, offers in [("WHOLES", 1, wholes), ("LOTS", 1_000_001, lots)]:
        for most_shares in [10**5, 10**8]:
            unsent = [random_book(rng, most_shares, 0) for _ in LONGEST_NAMES[1:]]
            unsent.append({"fee": 1, "lot": lot, "offers": offers})
            books = store_books(server, symbol, unsent.pop)
            for quantity in [100_001, 9_999_999, 10**8]:
                checked_reply(server, symbol, {"quantity": quantity}, books)
                checked_reply(server, symbol, {"budget": quantity * 10**4}, books)


def try_full_bids(server):
    rng = random.Random(2)

    def both_sides(most_shares, whole_odds):
        bids = random_book(rng, most_shares, whole_odds)["offers"]
        return {**random_book(rng, most_shares, whole_odds), "bids": bids}

    kinds = [("MIXED.2", 900, 0.2), ("ALL_WHOLE.2", 10**6, 1), ("DEEP.2", 10**8, 0)]
    for symbol, most_shares, whole_odds in kinds:
        books = store_books(server, symbol, lambda: both_sides(most_shares, whole_odds))
        checked_reply(server, symbol, {"quantity": 10**8}, books)
        for quantity in [100, 2000, 5001, 100_001, 10**8]:
            goals = [{}, {"target": quantity * 90, "limit": 100.5}, {"target": 10**12}]
            for goal in goals + [{**goal, "commission": 10**6} for goal in goals]:
                order = {"side": "sell", "quantity": quantity, **goal}
                reply = checked_reply(server, symbol, order, books)
                assert reply["is_best"] or quantity > 2000


def try_longest_reply(server):
    """Every offer is used, with as many digits as its price and size can have together."""
    offers = [{"price": 1_999_999.9999, "shares": 10**8 // 1024}] * 64
    books = store_books(server, "LONGEST", lambda: {"fee": 10**6, "lot": 1, "offers": offers})
    reply = checked_reply(server, "LONGEST", {"quantity": 10**8}, books)
    assert sum(len(leg["fills"]) for leg in reply["quote"]["split"]) == 1024


def try_enough_padding(server):
    """README promises that 20,000 bytes is enough, so this makes every part of a reply long."""
    offers = [{"price": 1_999_999.9999, "shares": 100_000}] * 62
    offers += [{"price": 1_999_999.9999, "shares": 10_000}] * 2
    book = {"fee": 10**6, "lot": 1, "offers": offers, "bids": offers}
    store_books(server, "WIDEST", lambda: book)
    sides = [{}, {"side": "sell"}]
    for order in sides + [{**side, "commission": 10**6} for side in sides]:
        reply = server.ask(request("\x01" * 64, "WIDEST", {"quantity": 10**8, **order}, 20_000))
        assert reply["status"] == "ok", reply
        assert sum(len(leg["fills"]) for leg in reply["quote"]["split"]) == 1024


def try_junk(server):
    """Junk gets no reply, and the next datagram from the same sender is answered."""
    for junk in [b"", b"\xff" * MAX_DATAGRAM, b"[" * MAX_DATAGRAM]:
        with connect(FEED_PORT) as stranger, connect(PREVIEW_PORT) as app:
            stranger.send(junk)
            app.send(junk)
            app.send(request(LONGEST_ID, "JUNK", {"quantity": 1}))
            assert receive(app)["status"] == "ok"
            store_books(server, "JUNK", lambda: {"fee": 0, "lot": 1, "offers": []})
            assert select.select([stranger, app], [], [], 0)[0] == []


def waiting_statuses(client):
    statuses = set()
    while select.select([client], [], [], 0)[0]:
        statuses.add(receive(client)["status"])
    return statuses


def try_flood(server):
    """Large orders pile up until some are turned away, while the feed and small orders work."""
    rng = random.Random(1)
    store_books(server, "FLOODED", lambda: random_book(rng, 900, 0.2))
    calm = {"fee": 1, "lot": 1, "offers": [{"price": 2, "shares": 9}]}
    statuses = set()
    deadline = time.monotonic() + 30
    with connect(PREVIEW_PORT) as flooder:
        while statuses != {"too_short", "busy"}:
            assert time.monotonic() < deadline, statuses
            for _ in range(100):
                flooder.send(request(LONGEST_ID, "FLOODED", {"quantity": 100_001}, size=0))
            books = store_books(server, "CALM", lambda: calm)
            assert checked_reply(server, "CALM", {"quantity": 9}, books)["quote"]["cost"] == 19

            # These requests aren't padded, so one that was searched is too short for its quote.
            statuses |= waiting_statuses(flooder)

    time.sleep(2)
    try_longest_reply(server)


with running("10m", LONGEST_NAMES) as server:
    try_full_books(server)
    try_eight_blocks(server)
    try_full_bids(server)
    try_longest_reply(server)
    try_enough_padding(server)
    try_junk(server)
    try_flood(server)
    server.process.terminate()
    assert server.process.wait(10) == 0
