const noon = Moment.from_seconds(1_800_000_000)

fn empty_board() -> Board { Board { markets: ["EAST", "WEST"], max_age: 5s } }

fn snapshot(market: Name, as_of: Moment, symbol: Name = "ACME") -> Snapshot {
  Snapshot { market, symbol, as_of, fee: 0, lot: 1, offers: [] }
}

test "only a newer snapshot replaces a market's last one" {
  var board = empty_board()
  expect board.store(snapshot("EAST", noon - 2s), noon) == :stored
  expect board.store(snapshot("EAST", noon - 2s), noon) == :superseded
  expect board.store(snapshot("EAST", noon - 3s), noon) == :superseded
  expect board.store(snapshot("WEST", noon - 3s), noon) == :stored
  expect board.store(snapshot("EAST", noon - 3s, "BOLT"), noon) == :stored
  expect board.store(snapshot("EAST", noon - 1s), noon) == :stored
}

test "a snapshot is refused if it's too old, too far ahead or from an unknown market" {
  var board = empty_board()
  expect board.store(snapshot("NORTH", noon), noon) == :unknown_market
  expect board.store(snapshot("EAST", noon - 5s - 1us), noon) == :stale
  expect board.store(snapshot("EAST", noon + 1s + 1us), noon) == :from_the_future
  expect board.store(snapshot("EAST", noon - 5s), noon) == :stored
  expect board.store(snapshot("EAST", noon + 1s), noon) == :stored
}

test "the feed isn't shut out after the clock is set back" {
  var board = empty_board()
  expect board.store(snapshot("EAST", noon), noon) == :stored
  expect board.store(snapshot("EAST", noon - 1h), noon - 1h) == :stored
}

test "a full board still takes updates, and drops only stale snapshots to make room" {
  var board = Board { ..empty_board(), capacity: 2 }
  expect board.store(snapshot("EAST", noon, "A"), noon) == :stored
  expect board.store(snapshot("EAST", noon, "B"), noon) == :stored
  expect board.store(snapshot("EAST", noon, "C"), noon) == :full
  expect board.store(snapshot("EAST", noon + 4s, "B"), noon + 4s) == :stored
  expect board.store(snapshot("EAST", noon + 6s, "C"), noon + 6s) == :stored
  expect board.store(snapshot("EAST", noon + 4s, "B"), noon + 6s) == :superseded
}

test "a market is stale unless its snapshot of that stock is recent" {
  var board = empty_board()
  expect board.store(snapshot("EAST", noon), noon) == :stored
  expect board.view("ACME", noon + 5s).fresh == [snapshot("EAST", noon)]
  expect board.view("ACME", noon + 5s).stale == ["WEST"]
  expect board.view("ACME", noon + 5s + 1us).stale == ["EAST", "WEST"]
  expect board.view("ACME", noon - 1h).stale == ["EAST", "WEST"]
  expect board.view("BOLT", noon).stale == ["EAST", "WEST"]
}
