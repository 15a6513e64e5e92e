#!/usr/bin/env python3
"""Fills the built server's board, lets its snapshots go stale, and watches its memory."""
import time

from harness import running, snapshot, terms, timestamp

CAPACITY = 250_000
MAX_AGE = 3600
ONE_OFFER = terms(fee=1, lot=1, offers=[{"price": 10, "shares": 30}])


def stocks(prefix, count, as_of=None):
    """Yields a snapshot of each of this many stocks."""
    return (snapshot("EAST", f"{prefix}{n}", ONE_OFFER, as_of) for n in range(count))


def try_full_board(server):
    held = CAPACITY - 1000
    assert server.publish(stocks("HELD", held)) == {"stored": held}

    expiry = time.time() + 5
    assert server.publish(stocks("OLD", 1000, timestamp(expiry - MAX_AGE))) == {"stored": 1000}

    # A slow machine may get to this one after the others have gone stale.
    time.sleep(max(expiry - 0.02 - time.time(), 0))
    early = server.publish(stocks("EARLY", 1))
    assert early == {"full": 1} or time.time() > expiry, early

    time.sleep(max(expiry + 0.001 - time.time(), 0))
    room = 1000 - early["stored"]
    assert server.publish(stocks("NEW", room)) == {"stored": room}
    assert server.publish(stocks("REFUSED", 10_000)) == {"full": 10_000}

    # Keeping just 16 bytes for each of these updates would take 4 MB.
    before = server.memory_kb("VmRSS")
    assert server.publish(stocks("HELD", held)) == {"stored": held}
    after = server.memory_kb("VmRSS")
    print(f"{before} KB when full, and {after} KB after {held} updates")
    assert after < before + 3000


with running(f"{MAX_AGE}s", ["EAST"]) as server:
    try_full_board(server)
