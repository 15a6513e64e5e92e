// A table of snapshots that can drop those outside a span of time without looking at them all.
//
// Its rows are spread over shards, and the shards are in groups. Each shard and each group has a
// span that covers its rows' times. Storing a row only widens those, so an update is cheap and
// leaves nothing behind. A group or a shard is looked through only if its span sticks out of the
// one to keep, and its span is then narrowed.
import fnv
import shared_state { Table, Visitor }
import splitmix
import ./market { Snapshot }

// With these, a full board has about 50 rows in each shard.
const group_count = 64
const group_size = 80
const shard_count = group_count * group_size

pub type Key = (Text, Text)  // a symbol and a market
type Rows = Table<Key, Snapshot>

// From `first` to `last`, including both.
pub data Span { first: Moment, last: Moment }

// It ends before it begins, and both lie far outside a snapshot's years of 0 to 9999.
const no_span = Span { first: Moment.from_seconds(1 << 39), last: Moment.from_seconds(-(1 << 39)) }

fn Span.of(snapshot: Snapshot) -> Span {
  Span { first: snapshot.as_of.moment(), last: snapshot.as_of.moment() }
}

fn Span.has(self, snapshot: Snapshot) -> Bool { @first <= snapshot.as_of.moment() <= @last }

fn Span.is_within(self, outer: Span) -> Bool { outer.first <= @first and @last <= outer.last }

fn Span.widen(edit self, other: Span) {
  @first = min(@first, other.first)
  @last = max(@last, other.last)
}

// What's left of a row once those outside the span have been dropped.
pub spec fn Span.filter(self, row: Snapshot?) -> Snapshot? {
  if row is some(held) and @has(held) { held } else { none }
}

fn drop_outside(edit rows: Rows, kept: Span) {
  claim every key: Key { rows.get(key) == kept.filter((old rows).get(key)) }

  dropped = rows.keys_where((_, held) => not kept.has(held))
  prove every key: Key {
    if rows.get(key) is some(held) and not kept.has(held) { dropped.has(key) }
  }

  prove every key in dropped {
    if rows.get(key) is some(held) { not kept.has(held) }
  }

  for at, gone in dropped {
    invariant every key: Key {
      rows.get(key) == if dropped[..at].has(key) { none } else { (old rows).get(key) }
    }

    rows.remove(gone)
  }
}

fn span_of(rows: Rows) -> Span {
  claim every key: Key {
    if rows.get(key) is some(held) { result.has(held) }
  }

  var span = no_span
  rows.each((_, held) => span.widen(Span.of(held)))

  // A proof can't tell that `each` came to every row, so that's checked.
  if rows.any((_, held) => not span.has(held)) { panic("a shard's span misses a row") }
  span
}

type Shard { rows: Rows = Table(), span: Span = no_span }
type Shards = Table<Int, Shard>

fn shard_of(key: Key) -> Int { Int(splitmix.mix(fnv.hash_64(key.0)) % shard_count) }

pub type Snapshots {
  shards: Shards = Table(),
  group_spans: [Span; group_count] = [no_span; group_count],
  pub readonly size: Size = 0,
}
  claim every at in 0..shard_count {
    every key: Key {
      if @shards.get(at) is some(shard) and shard.rows.get(key) is some(held) {
        shard_of(key) == at and shard.span.has(held) and @group_spans[at / group_size].has(held)
      }
    }
  }

  claim @size == rows_in(@shards, shard_count)

spec fn size_of(shards: Shards, at: Int) -> Int {
  if shards.get(at) is some(shard) { shard.rows.size() } else { 0 }
}

// The number of rows in the first `count` shards.
spec fn rows_in(shards: Shards, count: Int) -> Int {
  if count <= 0 { 0 } else { rows_in(shards, count - 1) + size_of(shards, count - 1) }
}

proof fn one_shard_changed(was: Shards, now: Shards, at: Int, count: Size) {
  require every other in 0..count { other == at or size_of(now, other) == size_of(was, other) }
  claim rows_in(now, count) - rows_in(was, count)
    == if 0 <= at < count { size_of(now, at) - size_of(was, at) } else { 0 }

  if count > 0 { one_shard_changed(was, now, at, count - 1) }
}

pub fn Snapshots.new() -> Snapshots {
  claim every key: Key { not result.has(key) }

  Snapshots {}
}

pub fn Snapshots.visit(edit self, edit visitor: Visitor) {
  @shards.visit_with_rows(edit visitor, (shard, inner) => shard.rows.visit(edit inner))
  prove every at: Int { @shards.has(at) == (old @shards).has(at) }
  prove every at: Int {
    if @shards.get(at) is some(shard) and (old @shards).get(at) is some(was) {
      shard.span == was.span
    }
  }

  prove every at: Int {
    every key: Key {
      if @shards.get(at) is some(shard) and (old @shards).get(at) is some(was) {
        shard.rows.get(key) == was.rows.get(key)
      }
    }
  }
}

pub fn Snapshots.get(self, key: Key) -> read Snapshot? {
  shard = try @shards.get(shard_of(key))
  shard.rows.get(key)
}

pub spec fn Snapshots.has(self, key: Key) -> Bool { @get(key) is not none }

pub fn Snapshots.put(edit self, key: Key, take snapshot: Snapshot) {
  claim every other: Key {
    @get(other) == if other == key { some(old snapshot) } else { (old self).get(other) }
  }

  at = shard_of(key)
  @group_spans[at / group_size].widen(Span.of(snapshot))
  edit shard = @shards.get_or_insert(at, Shard {})
  shard.span.widen(Span.of(snapshot))
  if not shard.rows.has(key) { @size += 1 }
  shard.rows.put(key, snapshot)
  proof one_shard_changed(old @shards, @shards, at, shard_count)
}

// The shards before `done` have lost their rows outside `kept`, and nothing else has changed.
spec fn Snapshots.is_trimmed(self, was: Snapshots, kept: Span, done: Int) -> Bool {
  every key: Key {
    @get(key) == if shard_of(key) < done { kept.filter(was.get(key)) } else { was.get(key) }
  }
}

// Drops one shard's rows that are outside `kept`, and returns a span that covers the rest.
fn Snapshots.trim_shard(edit self, at: Int, kept: Span) -> Span {
  proved require 0 <= at < shard_count
  claim every key: Key {
    if shard_of(key) == at {
      @get(key) == kept.filter((old self).get(key))
        and (@get(key) is not some(held) or result.has(held))
    } else {
      @get(key) == (old self).get(key)
    }
  }

  span = @shards.get(at)?.span else return no_span
  if span.is_within(kept) { return span }

  edit shard = @shards.at_to_edit(at)
  @size -= shard.rows.size()
  drop_outside(edit shard.rows, kept)
  @size += shard.rows.size()
  shard.span = span_of(shard.rows)
  proof one_shard_changed(old @shards, @shards, at, shard_count)
  shard.span
}

// Drops the snapshots that are outside the span.
pub fn Snapshots.keep_within(edit self, kept: Span) {
  claim every key: Key { @get(key) == kept.filter((old self).get(key)) }

  for group in 0..group_count {
    invariant @is_trimmed(old self, kept, group * group_size)

    if @group_spans[group].is_within(kept) { continue }

    var span = no_span
    for at in group * group_size..(group + 1) * group_size {
      invariant @is_trimmed(old self, kept, at)
      invariant every key: Key {
        if group * group_size <= shard_of(key) < at and @get(key) is some(held) { span.has(held) }
      }

      span.widen(@trim_shard(at, kept))
    }

    @group_spans[group] = span
  }
}
