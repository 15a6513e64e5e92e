// A table of snapshots that can find one outside a span of time without looking at them all.
//
// Its rows are spread over shards, and the shards are in groups. Each shard and each group has a
// span that covers its rows' times. A shard's is kept as narrow as it can be, so no search looks
// through a shard in vain. Storing a row only widens a group's, and a search narrows it again.
import fnv
import shared_state { Table, Visitor }
import splitmix
import ./packed { PackedSnapshot }

// With these, a full board has about 50 rows in each shard.
const group_count = 64
const group_size = 80
const shard_count = group_count * group_size

pub type Key = (Text, Text)  // a symbol and a market
type Rows = Table<Key, PackedSnapshot>

// From `first` to `last`, including both.
pub data Span { first: Moment, last: Moment }

// It ends before it begins, and both lie far outside a snapshot's years of 0 to 9999.
const no_span = Span { first: Moment.from_seconds(1 << 39), last: Moment.from_seconds(-(1 << 39)) }

fn Span.of(snapshot: PackedSnapshot) -> Span {
  Span { first: snapshot.as_of.moment(), last: snapshot.as_of.moment() }
}

pub fn Span.includes(self, time: Moment) -> Bool { @first <= time <= @last }

fn Span.has(self, snapshot: PackedSnapshot) -> Bool { @includes(snapshot.as_of.moment()) }

fn Span.ends_at(self, snapshot: PackedSnapshot) -> Bool {
  snapshot.as_of.moment() == @first or snapshot.as_of.moment() == @last
}

fn Span.is_within(self, outer: Span) -> Bool { outer.first <= @first and @last <= outer.last }

fn Span.widen(edit self, other: Span) {
  @first = min(@first, other.first)
  @last = max(@last, other.last)
}

fn span_of(rows: Rows) -> Span {
  claim every key: Key {
    if rows.get(key) is some(held) { result.has(held) }
  }

  var span = no_span
  rows.each((_, held) => span.widen(Span.of(held)))

  // A proof can't tell that `each` came to every row, so that's checked.
  if rows.any((_, held) => not span.has(held)) { panic("a shard's span misses a row") }
  span
}

type Shard { rows: Rows = Table(), span: Span = no_span }
type Shards = Table<Int, Shard>

// The market counts too, since shards would be far less even if each stock's rows went together.
fn shard_of(key: Key) -> Int {
  Int(splitmix.mix(splitmix.mix(fnv.hash_64(key.0)) ^ fnv.hash_64(key.1)) % shard_count)
}

pub type Snapshots {
  shards: Shards = Table(),
  group_spans: [Span; group_count] = [no_span; group_count],
  pub readonly size: Size = 0,
}
  claim every at in 0..shard_count {
    every key: Key {
      if @shards.get(at) is some(shard) and shard.rows.get(key) is some(held) {
        shard_of(key) == at and shard.span.has(held) and @group_spans[at / group_size].has(held)
      }
    }
  }

  claim @size == rows_in(@shards, shard_count)

spec fn size_of(shards: Shards, at: Int) -> Int {
  if shards.get(at) is some(shard) { shard.rows.size() } else { 0 }
}

// The number of rows in the first `count` shards.
spec fn rows_in(shards: Shards, count: Int) -> Int {
  if count <= 0 { 0 } else { rows_in(shards, count - 1) + size_of(shards, count - 1) }
}

proof fn one_shard_changed(was: Shards, now: Shards, at: Int, count: Size) {
  require every other in 0..count { other == at or size_of(now, other) == size_of(was, other) }
  claim rows_in(now, count) - rows_in(was, count)
    == if 0 <= at < count { size_of(now, at) - size_of(was, at) } else { 0 }

  if count > 0 { one_shard_changed(was, now, at, count - 1) }
}

pub fn Snapshots.new() -> Snapshots {
  claim result.size == 0 and every key: Key { not result.has(key) }

  Snapshots {}
}

pub fn Snapshots.visit(edit self, edit visitor: Visitor) {
  @shards.visit_with_rows(edit visitor, (shard, inner) => shard.rows.visit(edit inner))

  // The type's claims have to hold again, but `visit_with_rows` doesn't say that it changes
  // nothing. So these steps show that. There are the same shards, so each can be compared with what
  // it was.
  prove every at: Int { @shards.has(at) == (old @shards).has(at) }

  // Each has the same span, which covered its rows.
  prove every at: Int {
    if @shards.get(at) is some(shard) and (old @shards).get(at) is some(was) {
      shard.span == was.span
    }
  }

  // Each has the same rows too, so they're still covered, and in the right shard.
  prove every at: Int {
    every key: Key {
      if @shards.get(at) is some(shard) and (old @shards).get(at) is some(was) {
        shard.rows.get(key) == was.rows.get(key)
      }
    }
  }
}

pub fn Snapshots.get(self, key: Key) -> read PackedSnapshot? {
  shard = try @shards.get(shard_of(key))
  shard.rows.get(key)
}

pub spec fn Snapshots.has(self, key: Key) -> Bool { @get(key) is not none }

pub fn Snapshots.put(edit self, key: Key, take snapshot: PackedSnapshot) {
  claim every other: Key {
    @get(other) == if other == key { some(old snapshot) } else { (old self).get(other) }
  }

  claim @size <= old @size + if (old self).has(key) { 0 } else { 1 }

  at = shard_of(key)
  @group_spans[at / group_size].widen(Span.of(snapshot))
  edit shard = @shards.get_or_insert(at, Shard {})
  shard.span.widen(Span.of(snapshot))
  replaces_edge = shard.rows.get(key) is some(held) and shard.span.ends_at(held)
  if not shard.rows.has(key) { @size += 1 }
  shard.rows.put(key, snapshot)
  if replaces_edge { shard.span = span_of(shard.rows) }
  proof one_shard_changed(old @shards, @shards, at, shard_count)
}

fn Snapshots.span_at(self, at: Int) -> Span { @shards.get(at)?.span else no_span }

// One row is gone, which was outside the span, and the others are as they were.
spec fn Snapshots.lost_one_outside(self, was: Snapshots, kept: Span) -> Bool {
  @size == was.size - 1 and every key: Key {
    @get(key) == was.get(key)
      or (@get(key) is none and was.get(key) is some(held) and not kept.has(held))
  }
}

// Like `drop_one_outside`, for one shard.
fn Snapshots.drop_one_at(edit self, at: Int, kept: Span) -> Bool {
  proved require 0 <= at < shard_count
  claim if result {
    @lost_one_outside(old self, kept)
  } else {
    identical(self, old self) and @span_at(at).is_within(kept)
  }

  if @span_at(at).is_within(kept) { return false }

  edit shard = @shards.at_to_edit(at)
  outside = shard.rows.keys_where((_, held) => not kept.has(held))
  prove every key in outside { shard.rows.get(key) is some(held) and not kept.has(held) }
  shard.rows.remove(outside.first() else panic("a shard's span is wider than its rows"))
  @size -= 1
  shard.span = span_of(shard.rows)
  proof one_shard_changed(old @shards, @shards, at, shard_count)
  true
}

// Makes room for `key` by dropping a snapshot that's outside the span. Returns false if there's
// none.
pub fn Snapshots.drop_one_outside(edit self, kept: Span, key: Key) -> Bool {
  claim if result {
    @lost_one_outside(old self, kept)
  } else {
    @size == old @size and every other: Key {
      @get(other) == (old self).get(other) and (@get(other) is not some(held) or kept.has(held))
    }
  }

  // Its own shard comes first, or the shards that are searched last would grow without end.
  if @drop_one_at(shard_of(key), kept) { return true }

  for group in 0..group_count {
    invariant identical(@shards, old @shards) and @size == old @size
    invariant every other: Key {
      if shard_of(other) < group * group_size and @get(other) is some(held) { kept.has(held) }
    }

    if @group_spans[group].is_within(kept) { continue }

    var span = no_span
    for at in group * group_size..(group + 1) * group_size {
      invariant identical(@shards, old @shards) and @size == old @size
      invariant every other: Key {
        if shard_of(other) < at and @get(other) is some(held) {
          kept.has(held) and (shard_of(other) < group * group_size or span.has(held))
        }
      }

      if @drop_one_at(at, kept) { return true }
      span.widen(@span_at(at))
    }

    @group_spans[group] = span
  }

  false
}
