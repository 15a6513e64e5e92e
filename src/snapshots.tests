import time { Timestamp }
import ./market { Snapshot }

// Each update or drop looks through its shard, so a large one would hold up the server.
test "the shards stay even under a steady feed of new stocks" {
  var snapshots = Snapshots()
  for n in 0..600_000 {
    now = Moment.epoch() + 100us * n
    key: Key = ("S{n / 16}", "M{n % 16}")
    if snapshots.size == 250_000 {
      expect snapshots.drop_one_outside(Span { first: now - 5s, last: now }, key)
    }

    as_of = Timestamp.of(now)
    sent = Snapshot { market: key.1, symbol: key.0, as_of, fee: 0, lot: 1, offers: [] }
    snapshots.put(key, PackedSnapshot(sent))
  }

  expect not snapshots.shards.any((_, shard) => shard.rows.size() > 100)
}
