// The latest snapshot from each market for each stock. It's the server's only state.
import json { Json }
import shared_state { SharedState, Table, Visitor }
import ./market { Name, Snapshot, max_markets }

// How far a market's clock may be ahead of ours. With no limit, a snapshot that was dated next year
// would stay fresh, and shut out every real one, until then.
const max_clock_skew = 1s

pub shared port SharedBoard = SharedState<Board>

pub type Markets = List<Name>
  where 1 <= it.size <= max_markets and Set.of(it).size == it.size,
    "must name 1 to 16 different markets"

pub type Board {
  markets: Markets,
  max_age: Duration,
  capacity: Size = 250_000,
  snapshots: Table<(Text, Text), Snapshot> = Table(),  // by symbol and market
}

fn Board.visit_tables(edit self, edit visitor: Visitor) { @snapshots.visit(edit visitor) }

pub fn new(take markets: Markets, max_age: Duration) -> SharedState<Board> {
  shared_state.new(Board { markets, max_age }, Board.visit_tables)
}

fn is_fresh(as_of: Moment, now: Moment, max_age: Duration) -> Bool {
  now - as_of <= max_age and as_of - now <= max_clock_skew
}

pub type Outcome = stored | superseded | stale | from_the_future | unknown_market | full
pub Outcome is Json

// Keeps a snapshot in place of its market's last one for that stock.
pub fn Board.store(edit self, take snapshot: Snapshot, now: Moment) -> Outcome {
  if not @markets.has(snapshot.market) { return :unknown_market }
  if not is_fresh(snapshot.as_of, now, @max_age) {
    return if snapshot.as_of > now { :from_the_future } else { :stale }
  }

  key: (Text, Text) = (snapshot.symbol, snapshot.market)
  if @snapshots.get(key) is some(held) {
    // If our clock was set back, the held one can be too far ahead to use, and has to give way.
    if held.as_of >= snapshot.as_of and is_fresh(held.as_of, now, @max_age) { return :superseded }
  } else if @snapshots.size() >= @capacity {
    max_age = @max_age
    @snapshots.retain((_, held) => is_fresh(held.as_of, now, max_age))
    if @snapshots.size() >= @capacity { return :full }
  }

  @snapshots.put(key, snapshot)
  :stored
}
