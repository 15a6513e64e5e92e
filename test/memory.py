#!/usr/bin/env python3
"""Fills the built server's board, changes its snapshots' sizes, and checks its peak memory."""
import random

from harness import FULL_BOARD_MB, ONLY_OFFERS_MB, running


def try_changing_sizes(has_bids, most_mb):
    rng = random.Random(1)
    with running("10m") as server:
        server.fill(lambda: (64, 64 if has_bids else None))
        for _ in range(2):
            server.fill(lambda: (rng.randint(50, 64), rng.randint(50, 64) if has_bids else None))
        server.check_peak(most_mb)


try_changing_sizes(True, FULL_BOARD_MB)
try_changing_sizes(False, ONLY_OFFERS_MB)
