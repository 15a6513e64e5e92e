#!/usr/bin/env python3
"""Fills the built server's board, lets its snapshots go stale, and watches its memory."""
import hmac
import json
import os
import socket
import subprocess
import time
from collections import Counter
from datetime import datetime, timezone

KEY = "a-key-just-for-this-test"
PREVIEW_PORT = int(os.environ["PORT"])
FEED_PORT = PREVIEW_PORT + 1
CAPACITY = 250_000
MAX_AGE = 3600
IN_FLIGHT = 32  # few enough that the socket's buffer never overflows


def signed(symbol, as_of):
    as_of = datetime.fromtimestamp(as_of, timezone.utc).isoformat()
    terms = {"fee": 1, "lot": 1, "offers": [{"price": 10, "shares": 30}]}
    body = json.dumps({"market": "EAST", "symbol": symbol, "as_of": as_of, **terms}).encode()
    return hmac.digest(KEY.encode(), body, "sha256").hex().encode() + b" " + body


def publish(feed, symbols, date=time.time):
    """Sends a snapshot of each stock, and counts the receipts by status."""
    statuses = Counter()
    for start in range(0, len(symbols), IN_FLIGHT):
        batch = symbols[start : start + IN_FLIGHT]
        for symbol in batch:
            feed.send(signed(symbol, date()))
        statuses.update(json.loads(feed.recv(1000))["status"] for _ in batch)
    return statuses


def stocks(prefix, count):
    return [f"{prefix}{n}" for n in range(count)]


def resident_kb(server):
    return int(subprocess.check_output(["ps", "-o", "rss=", "-p", str(server.pid)]))


def try_full_board(server, feed):
    held = stocks("HELD", CAPACITY - 1000)
    assert publish(feed, held) == {"stored": len(held)}

    expiry = time.time() + 5
    assert publish(feed, stocks("OLD", 1000), lambda: expiry - MAX_AGE) == {"stored": 1000}

    # A slow machine may get to this one after the others have gone stale.
    time.sleep(max(expiry - 0.02 - time.time(), 0))
    early = publish(feed, ["EARLY"])
    assert early == {"full": 1} or time.time() > expiry, early

    time.sleep(max(expiry + 0.001 - time.time(), 0))
    room = 1000 - early["stored"]
    assert publish(feed, stocks("NEW", room)) == {"stored": room}
    assert publish(feed, stocks("REFUSED", 10_000)) == {"full": 10_000}

    # Keeping just 16 bytes for each of these updates would take 4 MB.
    before = resident_kb(server)
    assert publish(feed, held) == {"stored": len(held)}
    after = resident_kb(server)
    print(f"{before} KB when full, and {after} KB after {len(held)} updates")
    assert after < before + 3000


def main():
    command = [os.environ["PROGRAM"], "--market", "EAST", "--max-age", f"{MAX_AGE}s"]
    command += ["--listen", f"127.0.0.1:{PREVIEW_PORT}", "--feed", f"127.0.0.1:{FEED_PORT}"]
    server = subprocess.Popen(command, env={**os.environ, "FEED_KEY": KEY}, stdout=subprocess.PIPE)
    try:
        assert server.stdout.readline() == b"ready\n"
        with socket.socket(socket.AF_INET, socket.SOCK_DGRAM) as feed:
            feed.connect(("127.0.0.1", FEED_PORT))
            feed.settimeout(10)
            try_full_board(server, feed)
    finally:
        server.kill()


main()
