// The latest snapshot from each market for each stock. It's the server's only state.
import json { Json }
import shared_state { SharedState, Visitor }
import ./market { Book, Name, Side, Snapshot, are_different, max_markets }
import ./packed { PackedSnapshot }
import ./snapshots { Snapshots, Span }

// How far a market's clock may be ahead of ours. With no limit, a snapshot that was dated next year
// would stay fresh, and shut out every real one, until then.
const max_clock_skew = 1s

pub shared port SharedBoard = SharedState<Board>

pub type Markets = List<Name>
  where 1 <= it.size <= max_markets and every i in 0..it.size {
    every j in 0..i { it[j] != it[i] }
  }, "must name 1 to 16 different markets"

pub type MaxAge = Duration where it > 0s, "must be more than 0s"

pub type Board {
  markets: Markets,
  max_age: MaxAge,
  capacity: Size = 250_000,
  snapshots: Snapshots = Snapshots(),
}
  claim every key: (Text, Text) {
    if @snapshots.get(key) is some(held) { held.symbol == key.0 and held.market == key.1 }
  }

  claim @snapshots.size <= @capacity

fn Board.visit_tables(edit self, edit visitor: Visitor) { @snapshots.visit(edit visitor) }

pub fn new(take markets: Markets, max_age: MaxAge) -> SharedState<Board> {
  claim shared_state.current(result).markets == old markets
    and shared_state.current(result).max_age == max_age

  shared_state.new(Board { markets, max_age }, Board.visit_tables)
}

// The dates that a snapshot can have at this moment, and be used.
fn Board.fresh_span(self, now: Moment) -> Span {
  Span { first: now - @max_age, last: now + max_clock_skew }
}

pub type Outcome = stored | superseded | stale | from_the_future | unknown_market | full
pub Outcome is Json

// The snapshot that a preview would use. The rule is written out again, so that a slip in
// `fresh_span` breaks a claim.
spec fn Board.in_use(self, symbol: Str, market: Str, now: Moment) -> Snapshot? {
  held = try @snapshots.get((symbol, market))
  if now - @max_age <= held.as_of.moment() <= now + 1s { held.unpack() } else { none }
}

spec fn Board.book_in_use(self, symbol: Str, market: Str, side: Side, now: Moment) -> Book? {
  // An investor is never quoted a stale price, or another stock's.
  claim if result is some(book) {
    book.symbol == symbol and now - @max_age <= book.as_of.moment() <= now + 1s
  }

  held = try @in_use(symbol, market, now)
  held.book(side)
}

// What becomes of a snapshot, if there's room for it.
spec fn Board.outcome_of(self, snapshot: Snapshot, now: Moment) -> Outcome {
  // A late or repeated one never replaces the one that's held, unless the clock has been set back.
  claim if @snapshots.get((snapshot.symbol, snapshot.market)) is some(held) {
    if held.as_of >= snapshot.as_of and held.as_of.moment() <= now + 1s { result != :stored }
  }

  if not @markets.has(snapshot.market) { return :unknown_market }
  if snapshot.as_of.moment() > now + 1s { return :from_the_future }
  if snapshot.as_of.moment() < now - @max_age { return :stale }
  held = @in_use(snapshot.symbol, snapshot.market, now) else return :stored
  if held.as_of >= snapshot.as_of { :superseded } else { :stored }
}

// Keeps a snapshot in place of its market's last one for that stock.
pub fn Board.store(edit self, take snapshot: Snapshot, now: Moment) -> Outcome {
  spec sent = old snapshot
  spec was = old self

  // A snapshot that should be stored is, unless it would add to a board that has no room.
  claim result == was.outcome_of(sent, now) or result == :full
  claim if result == :full {
    was.outcome_of(sent, now) == :stored
      and not was.snapshots.has((sent.symbol, sent.market))
      and @snapshots.size >= @capacity
  }

  // A snapshot is never refused for lack of room while a stale one takes some up.
  claim if result == :full {
    every key: (Text, Text) {
      if @snapshots.has(key) { @in_use(key.0, key.1, now) is not none }
    }
  }

  // A stored snapshot is the one that's then in use, and all other markets and stocks keep theirs.
  claim every symbol: Name {
    every market: Name {
      is_replaced = result == :stored and symbol == sent.symbol and market == sent.market
      @in_use(symbol, market, now)
        == if is_replaced { some(sent) } else { was.in_use(symbol, market, now) }
    }
  }

  claim identical(self, Board { ..was, snapshots: @snapshots })

  // A refused snapshot doesn't even cost a stale one its place.
  claim if result is not :stored and result is not :full { identical(self, old self) }

  if not @markets.has(snapshot.market) { return :unknown_market }

  fresh = @fresh_span(now)
  if not fresh.includes(snapshot.as_of.moment()) {
    return if snapshot.as_of.moment() > now { :from_the_future } else { :stale }
  }

  key: (Text, Text) = (snapshot.symbol, snapshot.market)
  if @snapshots.get(key) is some(held) {
    // If our clock was set back, the held one can be too far ahead to use, and has to give way.
    if held.as_of >= snapshot.as_of and fresh.includes(held.as_of.moment()) { return :superseded }
  } else if @snapshots.size >= @capacity {
    if not @snapshots.drop_one_outside(fresh, key) { return :full }
  }

  @snapshots.put(key, PackedSnapshot(snapshot))
  :stored
}

// The markets as they stand for one side of one stock at one moment.
pub type View { pub readonly fresh: List<Book>, pub readonly stale: List<Name> }
  claim are_different(@fresh)

// A market that has sent nothing for the stock counts as stale. So after a restart, one whose feed
// is down is still named. For a sale, so does one whose snapshot says nothing about buyers.
pub fn Board.view(self, symbol: Name, side: Side, now: Moment) -> View {
  claim result.fresh == @markets.filter_map(name => @book_in_use(symbol, name, side, now))
  claim result.stale == @markets.filter(name => @book_in_use(symbol, name, side, now) is none)

  var fresh = List<Book>(), stale = List<Name>()
  for at, name in @markets {
    invariant every book in fresh {
      any done in 0..at { book.market == @markets[done] }
    }

    invariant are_different(fresh)
    invariant fresh == @markets[..at].filter_map(done => @book_in_use(symbol, done, side, now))
    invariant stale == @markets[..at].filter(done => @book_in_use(symbol, done, side, now) is none)

    if @snapshots.get((symbol, name)) is some(held)
        and @fresh_span(now).includes(held.as_of.moment())
        and held.book(side) is some(book) {
      fresh.push(book)
    } else {
      stale.push(name)
    }
  }

  View { fresh, stale }
}
