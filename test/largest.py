#!/usr/bin/env python3
"""Runs the built server on real sockets, with the largest books and orders and under a flood.

Each quote is checked against the snapshots with Python's own decimals.
"""
import hmac
import json
import os
import random
import select
import socket
import subprocess
import time
from datetime import datetime, timezone
from decimal import Decimal

KEY = "a-key-just-for-this-test"
PREVIEW_PORT = int(os.environ["PORT"])
FEED_PORT = PREVIEW_PORT + 1
MARKETS = [f"M{n:02}".ljust(24, "X") for n in range(16)]
MAX_DATAGRAM = 65507


def connect(port):
    client = socket.socket(socket.AF_INET, socket.SOCK_DGRAM)
    client.connect(("127.0.0.1", port))
    client.settimeout(10)
    return client


def exchange(port, datagram):
    with connect(port) as client:
        client.send(datagram)
        return json.loads(client.recv(MAX_DATAGRAM), parse_float=Decimal)


def publish(symbol, make_terms):
    """Gives every market a snapshot of the symbol, and returns them by market."""
    books = {}
    for market in MARKETS:
        as_of = datetime.now(timezone.utc).strftime("%Y-%m-%dT%H:%M:%S.%f999Z")  # at its longest
        body = json.dumps({"market": market, "symbol": symbol, "as_of": as_of, **make_terms()})
        signature = hmac.new(KEY.encode(), body.encode(), "sha256").hexdigest()
        receipt = exchange(FEED_PORT, f"{signature} {body}".encode())
        assert receipt["status"] == "stored", receipt
        books[market] = json.loads(body, parse_float=Decimal)
    return books


def request(symbol, order):
    return json.dumps({"type": "preview", "id": "i" * 64, "symbol": symbol, **order}).encode()


def check(quote, order, books):
    """A sale's cost is counted as minus its proceeds."""
    is_sale = order.get("side") == "sell"
    entry, total, sign = ("bid", "proceeds", -1) if is_sale else ("offer", "cost", 1)
    shares = cost = 0
    assert len({leg["market"] for leg in quote["split"]}) == len(quote["split"])
    for leg in quote["split"]:
        book = books[leg["market"]]
        assert len({fill[entry] for fill in leg["fills"]}) == len(leg["fills"])
        assert leg[total] > 0
        cost += book["fee"]
        for fill in leg["fills"]:
            offer = book[entry + "s"][fill[entry]]
            assert 0 < fill["shares"] <= offer["shares"] and fill["shares"] % book["lot"] == 0
            assert fill["shares"] == offer["shares"] or not offer.get("whole")
            assert fill["price"] == offer["price"]
            assert sign * offer["price"] <= sign * order.get("limit", offer["price"])
            shares += fill["shares"]
            cost += sign * fill["shares"] * offer["price"]

    commission = order.get("commission", 0) if shares else 0
    cost += commission
    assert quote.get("commission") == (commission if "commission" in order else None)
    assert quote["fees"] == commission + sum(books[leg["market"]]["fee"] for leg in quote["split"])
    assert quote[total] > 0 or shares == 0
    assert (quote["shares"], quote[total]) == (shares, sign * cost)
    if "target" in order:
        assert shares <= order["quantity"]
        assert quote["shortfall"] == max(order["target"] - quote["proceeds"], 0)
    elif "quantity" in order:
        assert quote["unfilled_shares"] == order["quantity"] - shares >= 0
    else:
        assert quote["unspent_budget"] == order["budget"] - cost >= 0


def preview(symbol, order, books):
    started = time.monotonic()
    reply = exchange(PREVIEW_PORT, request(symbol, order).ljust(MAX_DATAGRAM))
    elapsed = time.monotonic() - started
    assert reply["status"] == "ok" and reply["stale"] == [], reply
    check(reply["quote"], order, books)
    print(f"{symbol} {order}: {elapsed * 1000:.0f} ms, is_best {reply['is_best']}")
    return reply


def random_terms(rng, most_shares, whole_odds):
    offers = [
        {
            "price": rng.randint(1_000_000, 1_010_000) / 10_000,
            "shares": rng.randint(1, most_shares),
            "whole": rng.random() < whole_odds,
        }
        for _ in range(64)
    ]
    return {"fee": rng.randint(0, 500) / 100, "lot": rng.choice([1, 1, 10, 100]), "offers": offers}


def try_full_books():
    rng = random.Random(1)
    kinds = [("MIXED", 900, 0.2), ("BLOCKS", 10**6, 1), ("DEEP", 10**8, 0)]
    for symbol, most_shares, whole_odds in kinds:
        books = publish(symbol, lambda: random_terms(rng, most_shares, whole_odds))
        for quantity in [100, 1000, 5001, 100_001, 10**8]:
            preview(symbol, {"quantity": quantity}, books)
            preview(symbol, {"budget": quantity * 100, "limit": 100.5}, books)
        preview(symbol, {"budget": 10**12}, books)
        for goal in [{"quantity": 10**8}, {"budget": 10**12}, {"budget": 2 * 10**6}, {"budget": 1}]:
            preview(symbol, {**goal, "commission": 10**6}, books)


def try_eight_blocks():
    """One market has eight whole offers or odd lots, and the rest are full of round lots."""
    rng = random.Random(3)
    wholes = [{"price": 100, "shares": 10**6 + n, "whole": True} for n in range(8)]
    lots = [{"price": 100, "shares": 8_000_008}]
    for symbol, lot, offers in [("WHOLES", 1, wholes), ("LOTS", 1_000_001, lots)]:
        for most_shares in [10**5, 10**8]:
            terms = [random_terms(rng, most_shares, 0) for _ in MARKETS[1:]]
            books = publish(symbol, (terms + [{"fee": 1, "lot": lot, "offers": offers}]).pop)
            for quantity in [100_001, 9_999_999, 10**8]:
                preview(symbol, {"quantity": quantity}, books)
                preview(symbol, {"budget": quantity * 10**4}, books)


def try_full_bids():
    rng = random.Random(2)

    def both_sides(most_shares, whole_odds):
        bids = random_terms(rng, most_shares, whole_odds)["offers"]
        return {**random_terms(rng, most_shares, whole_odds), "bids": bids}

    kinds = [("MIXED.2", 900, 0.2), ("BLOCKS.2", 10**6, 1), ("DEEP.2", 10**8, 0)]
    for symbol, most_shares, whole_odds in kinds:
        books = publish(symbol, lambda: both_sides(most_shares, whole_odds))
        preview(symbol, {"quantity": 10**8}, books)
        for quantity in [100, 2000, 5001, 100_001, 10**8]:
            goals = [{}, {"target": quantity * 90, "limit": 100.5}, {"target": 10**12}]
            for terms in goals + [{**goal, "commission": 10**6} for goal in goals]:
                reply = preview(symbol, {"side": "sell", "quantity": quantity, **terms}, books)
                assert reply["is_best"] or quantity > 2000


def try_longest_reply():
    """Every offer is used, with as many digits as its price and size can have together."""
    offers = [{"price": 1_999_999.9999, "shares": 10**8 // 1024}] * 64
    books = publish("LONGEST", lambda: {"fee": 10**6, "lot": 1, "offers": offers})
    reply = preview("LONGEST", {"quantity": 10**8}, books)
    assert sum(len(leg["fills"]) for leg in reply["quote"]["split"]) == 1024


def try_enough_padding():
    """README promises that 20,000 bytes is enough, so this makes every part of a reply long."""
    offers = [{"price": 1_999_999.9999, "shares": 100_000}] * 62
    offers += [{"price": 1_999_999.9999, "shares": 10_000}] * 2
    publish("WIDEST", lambda: {"fee": 10**6, "lot": 1, "offers": offers, "bids": offers})
    sides = [{}, {"side": "sell"}]
    for terms in sides + [{**side, "commission": 10**6} for side in sides]:
        datagram = request("WIDEST", {"id": "\x01" * 64, "quantity": 10**8, **terms})
        reply = exchange(PREVIEW_PORT, datagram.ljust(20_000))
        assert reply["status"] == "ok", reply
        assert sum(len(leg["fills"]) for leg in reply["quote"]["split"]) == 1024


def try_junk():
    """Junk gets no reply, and the next datagram from the same sender is answered."""
    for junk in [b"", b"\xff" * MAX_DATAGRAM, b"[" * MAX_DATAGRAM]:
        with connect(FEED_PORT) as stranger, connect(PREVIEW_PORT) as app:
            stranger.send(junk)
            app.send(junk)
            app.send(request("JUNK", {"quantity": 1}).ljust(1200))
            assert json.loads(app.recv(MAX_DATAGRAM))["status"] == "ok"
            publish("JUNK", lambda: {"fee": 0, "lot": 1, "offers": []})
            assert select.select([stranger, app], [], [], 0)[0] == []


def waiting_statuses(client):
    statuses = set()
    while select.select([client], [], [], 0)[0]:
        statuses.add(json.loads(client.recv(MAX_DATAGRAM))["status"])
    return statuses


def try_flood():
    """Large orders pile up until some are turned away, while the feed and small orders work."""
    terms = {"fee": 1, "lot": 1, "offers": [{"price": 2, "shares": 9}]}
    statuses = set()
    deadline = time.monotonic() + 30
    with connect(PREVIEW_PORT) as flooder:
        while statuses != {"too_short", "busy"}:
            assert time.monotonic() < deadline, statuses
            for _ in range(100):
                flooder.send(request("MIXED", {"quantity": 100_001}))
            books = publish("CALM", lambda: terms)
            assert preview("CALM", {"quantity": 9}, books)["quote"]["cost"] == 19

            # These requests aren't padded, so one that was searched is too short for its quote.
            statuses |= waiting_statuses(flooder)

    time.sleep(2)
    try_longest_reply()


def main():
    command = [os.environ["PROGRAM"], "--max-age", "10m"]
    command += ["--listen", f"127.0.0.1:{PREVIEW_PORT}", "--feed", f"127.0.0.1:{FEED_PORT}"]
    command += [f"--market={market}" for market in MARKETS]
    server = subprocess.Popen(command, env={**os.environ, "FEED_KEY": KEY}, stdout=subprocess.PIPE)
    try:
        assert server.stdout.readline() == b"ready\n"
        try_full_books()
        try_eight_blocks()
        try_full_bids()
        try_longest_reply()
        try_enough_padding()
        try_junk()
        try_flood()
        server.terminate()
        assert server.wait(10) == 0
    finally:
        server.kill()


main()
