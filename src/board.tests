import random
import tasks
import time { Timestamp }
import ./market { Offers }
import ./samples { book_of, offer }

const noon = Moment.from_seconds(1_800_000_000)

fn empty_board() -> Board { Board { markets: ["EAST", "WEST"], max_age: 5s } }

fn snapshot(market: Name, as_of: Moment, symbol: Name = "ACME") -> Snapshot {
  Snapshot { market, symbol, as_of: Timestamp.of(as_of), fee: 0, lot: 1, offers: [] }
}

fn book(market: Name, as_of: Moment, symbol: Name = "ACME") -> Book {
  Book { market, symbol, as_of: Timestamp.of(as_of), fee: 0, lot: 1, offers: [] }
}

test "only a newer snapshot replaces a market's last one" {
  var board = empty_board()
  expect board.store(snapshot("EAST", noon - 2s), noon) == :stored
  expect board.store(snapshot("EAST", noon - 2s), noon) == :superseded
  expect board.store(snapshot("EAST", noon - 3s), noon) == :superseded
  expect board.store(snapshot("WEST", noon - 3s), noon) == :stored
  expect board.store(snapshot("EAST", noon - 3s, "BOLT"), noon) == :stored
  expect board.store(snapshot("EAST", noon - 1s), noon) == :stored
}

test "a snapshot is refused if it's too old, too far ahead or from an unknown market" {
  var board = empty_board()
  expect board.store(snapshot("NORTH", noon), noon) == :unknown_market
  expect board.store(snapshot("EAST", noon - 5s - 1us), noon) == :stale
  expect board.store(snapshot("EAST", noon + 1s + 1us), noon) == :from_the_future
  expect board.store(snapshot("EAST", noon - 5s), noon) == :stored
  expect board.store(snapshot("EAST", noon + 1s), noon) == :stored
}

test "the feed isn't shut out after the clock is set back" {
  var board = empty_board()
  expect board.store(snapshot("EAST", noon), noon) == :stored
  expect board.store(snapshot("EAST", noon - 1h), noon - 1h) == :stored
}

test "a full board still takes updates, and drops only stale snapshots to make room" {
  var board = Board { ..empty_board(), capacity: 2 }
  expect board.store(snapshot("EAST", noon, "A"), noon) == :stored
  expect board.store(snapshot("EAST", noon, "B"), noon) == :stored
  expect board.store(snapshot("EAST", noon, "C"), noon) == :full
  expect board.store(snapshot("EAST", noon + 4s, "B"), noon + 4s) == :stored
  expect board.store(snapshot("EAST", noon + 6s, "C"), noon + 6s) == :stored
  expect board.store(snapshot("EAST", noon + 4s, "B"), noon + 6s) == :superseded
}

// One snapshot is about to go stale, and the others are dated noon.
fn full_board() -> Board {
  var board = Board { ..empty_board(), capacity: 3 }
  expect board.store(snapshot("EAST", noon, "A"), noon) == :stored
  expect board.store(snapshot("EAST", noon - 5s, "OLD"), noon) == :stored
  expect board.store(snapshot("EAST", noon, "B"), noon) == :stored
  board
}

fn Board.uses(self, symbol: Name, as_of: Moment, now: Moment) -> Bool {
  @view(symbol, :buy, now).fresh == [book("EAST", as_of, symbol)]
}

test "a full board has room as soon as a snapshot goes stale" {
  var board = full_board()
  later = noon + each(1us, 1ms)
  expect board.store(snapshot("EAST", noon, "NEW"), noon) == :full
  expect board.store(snapshot("EAST", noon, "NEW"), later) == :stored
  expect board.store(snapshot("EAST", noon, "NEXT"), later) == :full
  for symbol in ["A", "B", "NEW"] { expect board.uses(symbol, noon, later) }
}

test "a snapshot that was replaced in time makes no room" {
  var board = full_board()
  expect board.store(snapshot("EAST", noon, "OLD"), noon) == :stored
  expect board.store(snapshot("EAST", noon, "NEW"), noon) == :full
  expect board.store(snapshot("EAST", noon, "NEW"), noon + 1ms) == :full
  expect board.uses("OLD", noon, noon + 1ms)
}

test "a full board has room as soon as the clock is set back too far for a snapshot" {
  var board = full_board()
  earlier = noon - each(1us, 1ms, 1h)
  expect board.store(snapshot("EAST", noon + 1s, "A"), noon) == :stored
  expect board.store(snapshot("EAST", noon, "NEW"), noon) == :full
  expect board.store(snapshot("EAST", earlier, "NEW"), earlier) == :stored
}

// Stores EAST's snapshots of the stocks S0, S1 and so on at noon. Their dates are `step` apart.
fn Board.store_stocks(edit self, count: Size, first_date: Moment = noon, step: Duration = 0s) {
  for n in 0..count {
    expect @store(snapshot("EAST", first_date + step * n, "S{n}"), noon) == :stored
  }
}

test "a board has room for 250,000 snapshots" {
  var board = empty_board()
  board.store_stocks(250_000)
  expect board.store(snapshot("WEST", noon), noon) == :full
}

// Filling this board takes a small part of the limit, and looking through it for each snapshot
// takes many times the limit.
test "a full board refuses a burst of snapshots quickly" {
  tasks.isolated(limits: tasks.Limits { cpu: :total(2s) }, () => {
    var board = Board { ..empty_board(), capacity: 50_000 }
    board.store_stocks(50_000)
    for n in 0..50_000 {
      now = noon + 20us * n
      expect board.store(snapshot("WEST", now, "S{n}"), now) == :full
    }
  })
}

// The feed and the previews share a core, so no kind of traffic may cost a pass over the board each
// time. Snapshots that arrive 4.49s old fill the board, and then go stale one by one.
test "no traffic makes the board's work grow with its size" {
  stocks = each(4000, 6000, 20_000)
  age = each(0s, 4.49s, 6s, -2s)
  clock_step = each(0s, 100us, -100us)
  tasks.isolated(limits: tasks.Limits { cpu: :total(200ms) }, () => {
    var board = Board { ..empty_board(), capacity: 5000 }
    for n in 0..20_000 {
      now = noon + clock_step * n
      symbol: Name = "S{n % stocks}"
      _ = board.store(snapshot("EAST", now - age, symbol), now)
      expect board.view(symbol, :buy, now).stale.has("WEST")
    }
  })
}

// The server makes each change on a draft, which would copy any table that the board didn't list.
test "a shared board of any size gives each stale snapshot's room to one new stock, quickly" {
  capacity = each(1000, 250_000)
  var full = Board { ..empty_board(), capacity }
  full.store_stocks(capacity, noon - 5s, step: 10us)
  with SharedBoard = shared_state.new(full, Board.visit_tables) {
    tasks.isolated(limits: tasks.Limits { cpu: :total(100ms) }, () => {
      for n in 0..1000 {
        now = noon + 10us * n + 1us
        for (symbol, outcome) in [("NEW{n}", Outcome.stored), ("NEXT", :full)] {
          sent = snapshot("EAST", now, symbol)
          expect shared_state.change(SharedBoard, (board, _) => board.store(sent, now)) == outcome
        }
      }
    })
  }
}

// A board of 250,000 snapshots, whose dates are spread over the second before noon.
fn largest_board() -> Board {
  var board = empty_board()
  board.store_stocks(250_000, noon, step: -4us)
  board
}

// The limit is a million steps, which take a built server well under a millisecond.
fn store_promptly(symbol: Name, now: Moment) -> Outcome {
  tasks.isolated(limits: tasks.Limits { cpu: :total(1ms) }, () => {
    shared_state.change(SharedBoard, (board, _) => board.store(snapshot("EAST", now, symbol), now))
  })
}

test "after an outage, a full board takes each new stock promptly" {
  with SharedBoard = shared_state.new(largest_board(), Board.visit_tables) {
    for n in 0..10_000 {
      expect store_promptly("NEW{n}", noon + 6s + 100us * n) == :stored
    }
  }
}

// The clock's jump leaves none, a few, many or all of the snapshots stale, at either end.
test "no one snapshot holds up a full board, whatever the feed and the clock have done" {
  updated = each(0, 125_000, 250_000)
  jump = each(0s, 4001ms, 4.5s, 6s, 1h, -1.5s, -1h)
  var full = largest_board()
  full.store_stocks(updated, noon + 1s)

  var rng = random.new(7), now = noon + jump
  with SharedBoard = shared_state.new(full, Board.visit_tables) {
    for n in 0..300 {
      now += [0s, 4us, 100us, 10ms][rng.below(4)]
      _ = store_promptly(if rng.below(3) == 0 { "S{rng.below(250_000)}" } else { "NEW{n}" }, now)
    }
  }
}

test "a market is stale unless its snapshot of that stock is recent" {
  var board = empty_board()
  expect board.store(snapshot("EAST", noon), noon) == :stored
  expect board.view("ACME", :buy, noon + 5s).fresh == [book("EAST", noon)]
  expect board.view("ACME", :buy, noon + 5s).stale == ["WEST"]
  expect board.view("ACME", :buy, noon + 5s + 1us).stale == ["EAST", "WEST"]
  expect board.view("ACME", :buy, noon - 1h).stale == ["EAST", "WEST"]
  expect board.view("BOLT", :buy, noon).stale == ["EAST", "WEST"]
}

test "a snapshot replaces both sides, and without bids it's stale just for a sale" {
  var board = Board { ..empty_board(), capacity: 1 }
  both = Snapshot { ..snapshot("EAST", noon - 2s), offers: [offer(1, 9)], bids: [offer(2, 10)] }
  expect board.store(both, noon) == :stored
  expect board.view("ACME", :buy, noon).fresh[0].offers == [offer(1, 9)]
  expect board.view("ACME", :sell, noon).fresh[0].offers == [offer(2, 10)]

  expect board.store(snapshot("EAST", noon - 1s), noon) == :stored
  expect board.view("ACME", :buy, noon).stale == ["WEST"]
  expect board.view("ACME", :sell, noon).stale == ["EAST", "WEST"]

  expect board.store(Snapshot { ..snapshot("EAST", noon), bids: [] }, noon) == :stored
  expect board.view("ACME", :sell, noon).fresh == [book("EAST", noon)]
  expect board.view("ACME", :sell, noon + 5s + 1us).stale == ["EAST", "WEST"]
}

// Few enough of each that steps often meet, and that a board with room for two fills up.
type Market = east | west
type Symbol = acme | bolt
type Seconds = Int where -2 <= it <= 6
type Micros = Int where -2 <= it <= 2

type Step =
  | send(Market, Symbol, age: Seconds, has_offers: Bool, has_bids: Bool)
  | move_clock(Seconds)
  | nudge_clock(Micros)

// The model, which keeps a plain list. A stale snapshot comes back into use if the clock is set
// back, so it matters which are dropped. The board may choose, but only when it needs room.
type PlainBoard { capacity: Size, held: List<Snapshot> = [], now: Moment = noon }

fn PlainBoard.usable(self) -> List<Snapshot> {
  @held.filter(held => -1s <= @now - held.as_of.moment() <= 5s)
}

// `board` has already been given the snapshot.
fn PlainBoard.store(edit self, sent: Snapshot, board: Board) -> Outcome {
  if @now - sent.as_of.moment() > 5s { return :stale }
  if @now - sent.as_of.moment() < -1s { return :from_the_future }
  rivals = @usable().filter(held => held.market == sent.market and held.symbol == sent.symbol)
  if rivals.any(held => held.as_of >= sent.as_of) { return :superseded }

  @held.retain(held => held.market != sent.market or held.symbol != sent.symbol)
  usable = @usable()
  if usable.size == @capacity { return :full }
  if @held.size == @capacity {
    @held.retain(held => {
      usable.has(held) or board.snapshots.get((held.symbol, held.market)) is not none
    })

    expect @held.size < @capacity
  }

  @held.push(sent)
  :stored
}

test "a board agrees with a plain list of snapshots" (steps: List<Step>) {
  var board = Board { ..empty_board(), capacity: 2 }, model = PlainBoard { capacity: 2 }
  for at, step in steps {
    match step {
      :move_clock(seconds) => model.now += Duration.from_seconds(seconds)
      :nudge_clock(micros) => model.now += 1us * micros
      :send(market, symbol, age, has_offers, has_bids) => {
        as_of = model.now - Duration.from_seconds(age)
        offers: Offers = if has_offers { [offer(at + 1, 10)] } else { [] }
        sent = Snapshot {
          ..snapshot(market.name.upper_ascii(), as_of, symbol.name.upper_ascii()),
          offers,
          bids: if has_bids { [offer(at + 1, 9)] } else { none },
        }

        outcome = board.store(sent, model.now)
        expect outcome == model.store(sent, board)
      }
    }

    for symbol in ["ACME", "BOLT"] {
      usable = model.usable().filter(held => held.symbol == symbol)
      for side in Side.all {
        books = usable.filter_map(held => book_of(held, side)).sorted_by(shown => shown.market[..])
        expect board.view(symbol, side, model.now).fresh == books
      }
    }
  }
}

// The board stays nearly full, its snapshots often tie, and they go stale at both ends.
test "a crowded board agrees with a plain list as its clock creeps and jumps" (seed: u64) {
  var rng = random.new(seed)
  var board = Board { ..empty_board(), capacity: 20 }, model = PlainBoard { capacity: 20 }
  for _ in 0..300 {
    tick = if rng.below(30) == 0 { 1s } else { 1ms }
    model.now += tick * (rng.below(7) - 3)
    age = [-1s, 0s, 5s][rng.below(3)] + 1ms * (rng.below(11) - 5)
    sent = snapshot(["EAST", "WEST"][rng.below(2)], model.now - age, "S{rng.below(20)}")
    outcome = board.store(sent, model.now)
    expect outcome == model.store(sent, board)
    expect board.snapshots.size == model.held.size
  }
}
