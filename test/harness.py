"""Starts the built server and talks to it, for the scripts here and in slow/."""
import fcntl
import heapq
import hmac
import itertools
import json
import os
import select
import socket
import struct
import subprocess
import time
from collections import Counter
from contextlib import contextmanager
from datetime import datetime, timezone
from decimal import Decimal

KEY = "a-key-just-for-this-test"
PREVIEW_PORT = int(os.environ["PORT"])
FEED_PORT = PREVIEW_PORT + 1
MARKETS = [f"M{n}" for n in range(16)]
MAX_DATAGRAM = 65_507
IN_FLIGHT = 16  # few enough that the socket's buffer never overflows
SO_TIMESTAMP = 29  # on Linux

# README.md's figures.
FULL_BOARD_MB = 770
ONLY_OFFERS_MB = 440

# The first n of a full snapshot's offers or bids, as JSON.
FULL_SIDE = [{"price": (1000 + n) / 100, "shares": 100 + n} for n in range(64)]
SIDES = [json.dumps(FULL_SIDE[:n], separators=(",", ":")) for n in range(65)]

# `stet test` runs the scripts side by side. Each holds a lock on the program until it ends.
PROGRAM_LOCK = open(os.environ["PROGRAM"], "rb")
fcntl.flock(PROGRAM_LOCK, fcntl.LOCK_SH)


def wait_until_alone():
    """A script that times the server calls this, so that no other script takes up its cores."""
    fcntl.flock(PROGRAM_LOCK, fcntl.LOCK_EX)


def terms(**members):
    """Returns a snapshot's fee, lot, offers and any bids, as members of a JSON object."""
    return json.dumps(members)[1:-1]


def sized_terms(offers=64, bids=64):
    """Like `terms`, but fast enough to fill a board. There's no `bids` member if that's None."""
    sides = f'"offers":{SIDES[offers]}' + ("" if bids is None else f',"bids":{SIDES[bids]}')
    return f'"fee":1,"lot":1,{sides}'


def timestamp(seconds):
    return datetime.fromtimestamp(seconds, timezone.utc).isoformat(timespec="microseconds")


def snapshot(market, symbol, members=sized_terms(), as_of=None):
    """Returns a signed datagram with these `terms`. By default it's full, and dated now."""
    as_of = as_of or timestamp(time.time())
    body = f'{{"market":"{market}","symbol":"{symbol}","as_of":"{as_of}",{members}}}'.encode()
    return hmac.digest(KEY.encode(), body, "sha256").hex().encode() + b" " + body


def request(id, symbol, order, size=1200):
    """Returns a datagram for the previews' port, padded to this size."""
    members = {"type": "preview", "id": str(id), "symbol": symbol, **order}
    return json.dumps(members).ljust(size).encode()


def connect(port):
    client = socket.socket(socket.AF_INET, socket.SOCK_DGRAM)
    client.setsockopt(socket.SOL_SOCKET, socket.SO_RCVBUF, 4 << 20)
    client.setsockopt(socket.SOL_SOCKET, SO_TIMESTAMP, 1)
    client.connect(("127.0.0.1", port))
    client.settimeout(10)
    return client


def receive(client):
    return json.loads(client.recv(MAX_DATAGRAM), parse_float=Decimal)


class Server:
    def __init__(self, process):
        self.process, self.feed, self.app = process, connect(FEED_PORT), connect(PREVIEW_PORT)

    def ask(self, datagram):
        """Sends a request, and returns its reply."""
        self.app.send(datagram)
        return receive(self.app)

    def publish(self, snapshots):
        """Sends the snapshots as fast as they're taken, and counts the receipts by status."""
        snapshots, statuses = iter(snapshots), Counter()
        while batch := list(itertools.islice(snapshots, IN_FLIGHT)):
            for datagram in batch:
                self.feed.send(datagram)
            statuses.update(receive(self.feed)["status"] for _ in batch)
        return statuses

    def store_all(self, snapshots):
        statuses = self.publish(snapshots)
        assert set(statuses) == {"stored"}, statuses

    def fill(self, sizes):
        """Stores 250,000 snapshots. `sizes` gives each its numbers of offers and bids."""
        rows = ((market, f"S{n}") for n in range(15_625) for market in MARKETS)
        self.store_all(snapshot(*row, sized_terms(*sizes())) for row in rows)

    def memory_kb(self, figure):
        """The figure is VmRSS for what's resident now, or VmHWM for its peak."""
        with open(f"/proc/{self.process.pid}/status") as status:
            [kb] = [int(line.split()[1]) for line in status if line.startswith(f"{figure}:")]
        return kb

    def check_peak(self, most_mb):
        peak_mb = self.memory_kb("VmHWM") * 1024 / 1e6
        print(f"a peak of {peak_mb:.0f} MB, where {most_mb:.0f} MB is allowed")
        assert peak_mb <= most_mb

    def play(self, *streams):
        """Sends the streams' datagrams, and yields each reply with the time that it arrived.

        The system notes that time, so it doesn't depend on how soon this script reads the reply.
        """
        started = time.time()
        for at, client, make, n in heapq.merge(*streams, key=lambda step: step[0]):
            yield from self.replies_until(started + at)
            client.send(make(n))
        yield from self.replies_until(time.time() + 2)

    def replies_until(self, end):
        while ready := select.select([self.feed, self.app], [], [], max(end - time.time(), 0))[0]:
            for client in ready:
                reply, [(_, _, stamp)], _, _ = client.recvmsg(MAX_DATAGRAM, 64)
                seconds, micros = struct.unpack("ll", stamp)
                yield seconds + micros / 1e6, reply


def evenly(client, rate, seconds, make, start=0):
    """A stream for `play`, whose nth datagram is make(n)."""
    return ((start + n / rate, client, make, n) for n in range(int(rate * seconds)))


@contextmanager
def running(max_age=None, markets=MARKETS):
    """The server gets at most four cores, so that the same load is too much on any machine."""
    command = [os.environ["PROGRAM"], *(f"--market={market}" for market in markets)]
    command += ["--listen", f"127.0.0.1:{PREVIEW_PORT}", "--feed", f"127.0.0.1:{FEED_PORT}"]
    command += ["--max-age", max_age] if max_age else []
    process = subprocess.Popen(
        command,
        env={**os.environ, "FEED_KEY": KEY},
        stdout=subprocess.PIPE,
        preexec_fn=lambda: os.sched_setaffinity(0, sorted(os.sched_getaffinity(0))[:4]),
    )
    try:
        assert process.stdout.readline() == b"ready\n"
        yield Server(process)
    finally:
        process.kill()
        process.wait()
