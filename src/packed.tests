import ./samples { book_of, offer, whole }

fn snapshot(take offers: Offers, take bids: Offers?) -> Snapshot {
  as_of = Timestamp.of(Moment.epoch())
  Snapshot { market: "EAST", symbol: "ACME", as_of, fee: 1, lot: 10, offers, bids }
}

test "a snapshot of any size, with the largest and smallest offers, comes back as it was" {
  extremes = [whole(100_000_000, 2_000_000), offer(1, 0.0001), offer(100_000_000, 0.0001)]
  offers = List.filled_by(each(0..=max_offers), at => extremes[at % 3])
  sent = snapshot(offers, each(none, offers.reversed()))
  for side in Side.all {
    expect PackedSnapshot(sent).book(side) == book_of(sent, side)
  }
}

// README.md's figures for memory rest on this.
test "the sizes that a side can have come to at most 84 words together" {
  sides = List.filled_by(max_offers + 1, count => PackedOffers(List.filled(count, offer(1, 1))))
  expect Set.of(sides.map(side => side.words.size)).keys().sum() <= 84
}
