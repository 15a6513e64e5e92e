"""Starts the built server with 16 markets, and sends it traffic at set times."""
import heapq
import hmac
import itertools
import json
import os
import select
import socket
import struct
import subprocess
import time
from contextlib import contextmanager
from datetime import datetime, timezone

KEY = "a-key-just-for-this-test"
PREVIEW_PORT = int(os.environ["PORT"])
FEED_PORT = PREVIEW_PORT + 1
MARKETS = [f"M{n}" for n in range(16)]
IN_FLIGHT = 16  # few enough that the socket's buffer never overflows
SO_TIMESTAMP = 29  # on Linux

# README.md's figures.
FULL_BOARD_MB = 770
ONLY_OFFERS_MB = 440

# The first n of a full snapshot's offers or bids, as JSON.
FULL_SIDE = [{"price": (1000 + n) / 100, "shares": 100 + n} for n in range(64)]
SIDES = [json.dumps(FULL_SIDE[:n], separators=(",", ":")) for n in range(65)]


def snapshot(market, symbol, offers=64, bids=64):
    """Returns a signed snapshot that's dated now. It has no `bids` member if that's None."""
    sides = f'"offers":{SIDES[offers]}' + ("" if bids is None else f',"bids":{SIDES[bids]}')
    return signed(market, symbol, sides)


def signed(market, symbol, sides):
    as_of = datetime.now(timezone.utc).isoformat()
    body = f'{{"market":"{market}","symbol":"{symbol}","as_of":"{as_of}","fee":1,"lot":1,{sides}}}'
    return hmac.digest(KEY.encode(), body.encode(), "sha256").hex().encode() + b" " + body.encode()


def preview(id, symbol, order, size=1200):
    request = {"type": "preview", "id": str(id), "symbol": symbol, **order}
    return json.dumps(request).ljust(size).encode()


def connect(port):
    client = socket.socket(socket.AF_INET, socket.SOCK_DGRAM)
    client.setsockopt(socket.SOL_SOCKET, socket.SO_RCVBUF, 4 << 20)
    client.setsockopt(socket.SOL_SOCKET, SO_TIMESTAMP, 1)
    client.connect(("127.0.0.1", port))
    client.settimeout(10)
    return client


class Server:
    def __init__(self, pid):
        self.pid, self.feed, self.app = pid, connect(FEED_PORT), connect(PREVIEW_PORT)

    def store_all(self, snapshots):
        """Sends the snapshots as fast as they're taken. Each has to be stored."""
        while batch := list(itertools.islice(snapshots, IN_FLIGHT)):
            for datagram in batch:
                self.feed.send(datagram)
            for _ in batch:
                receipt = self.feed.recv(1000)
                assert receipt.startswith(b'{"status":"stored"'), receipt

    def fill(self, sizes):
        """Stores 250,000 snapshots. `sizes` gives each its numbers of offers and bids."""
        stocks = range(15_625)
        self.store_all(snapshot(market, f"S{n}", *sizes()) for n in stocks for market in MARKETS)

    def check_peak(self, most_mb):
        with open(f"/proc/{self.pid}/status") as status:
            [peak_kb] = [int(line.split()[1]) for line in status if line.startswith("VmHWM:")]

        print(f"a peak of {peak_kb * 1024 / 1e6:.0f} MB, where {most_mb:.0f} MB is allowed")
        assert peak_kb * 1024 <= most_mb * 1e6

    def play(self, *streams):
        """Sends the streams' datagrams, and yields each reply with the time that it arrived.

        The system notes that time, so it doesn't depend on how soon this script reads the reply.
        """
        started = time.time()
        for at, client, make, n in heapq.merge(*streams, key=lambda step: step[0]):
            yield from self.replies_until(started + at)
            client.send(make(n))
        yield from self.replies_until(time.time() + 2)

    def replies_until(self, end):
        while ready := select.select([self.feed, self.app], [], [], max(end - time.time(), 0))[0]:
            for client in ready:
                reply, [(_, _, stamp)], _, _ = client.recvmsg(65536, 64)
                seconds, micros = struct.unpack("ll", stamp)
                yield seconds + micros / 1e6, reply


def evenly(client, rate, seconds, make, start=0):
    """A stream for `play`, whose nth datagram is make(n)."""
    return ((start + n / rate, client, make, n) for n in range(int(rate * seconds)))


@contextmanager
def running(max_age=None):
    """The server gets at most four cores, so that the same load is too much on any machine."""
    command = [os.environ["PROGRAM"], *(f"--market={market}" for market in MARKETS)]
    command += ["--listen", f"127.0.0.1:{PREVIEW_PORT}", "--feed", f"127.0.0.1:{FEED_PORT}"]
    command += ["--max-age", max_age] if max_age else []
    process = subprocess.Popen(
        command,
        env={**os.environ, "FEED_KEY": KEY},
        stdout=subprocess.PIPE,
        preexec_fn=lambda: os.sched_setaffinity(0, sorted(os.sched_getaffinity(0))[:4]),
    )
    try:
        assert process.stdout.readline() == b"ready\n"
        yield Server(process.pid)
    finally:
        process.kill()
        process.wait()
