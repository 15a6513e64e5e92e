// A snapshot as the board keeps it, with eight bytes for each offer or bid.
//
// Memory that a list gives up can often be used again only by a list of the same size. So these
// lists come in just three sizes, and however a board's snapshots change, it can't take more than
// one full board of each size.
import time { Timestamp }
import ./market {
  Book, Fee, Money, Name, Offer, Offers, Shares, Side, Snapshot, max_offers, max_price, max_shares,
}

// An offer's word is its price, its shares and whether it's whole, as the digits of one number.
const shares_base = 1 << 27

spec fn is_word(word: Int) -> Bool {
  0 < word / 2 / shares_base <= Money(max_price).units and 0 < word / 2 % shares_base <= max_shares
}

fn offer_of(word: Int) -> Offer {
  Offer {
    price: Money.units(word / 2 / shares_base),
    shares: word / 2 % shares_base,
    whole: word % 2 == 1,
  }
}

fn word_of(offer: Offer) -> Int {
  claim is_word(result) and offer_of(result) == offer

  (offer.price.units * shares_base + offer.shares) * 2 + Int(offer.whole)
}

// The words after the first `count` are padding.
type PackedOffers { words: List<Int>, count: Size }
  claim @count <= @words.size <= max_offers and every at in 0..@count { is_word(@words[at]) }

fn PackedOffers.new(offers: Offers) -> PackedOffers {
  claim result.unpack() == offers

  count = offers.size
  size = if count <= 4 { 4 } else if count <= 16 { 16 } else { max_offers }
  words = List.filled_by(size, at => if at < count { word_of(offers[at]) } else { 0 })
  PackedOffers { words, count }
}

fn PackedOffers.unpack(self) -> Offers {
  claim never panics

  @words[..@count].map(offer_of)
}

pub type PackedSnapshot {
  pub readonly market: Name,
  pub readonly symbol: Name,
  pub readonly as_of: Timestamp,
  fee: Fee,
  lot: Shares,
  offers: PackedOffers,
  bids: PackedOffers?,
}

pub fn PackedSnapshot.new(snapshot: Snapshot) -> PackedSnapshot {
  claim result.unpack() == snapshot

  Snapshot { market, symbol, as_of, fee, lot, offers, bids } = snapshot
  PackedSnapshot {
    market,
    symbol,
    as_of,
    fee,
    lot,
    offers: PackedOffers(offers),
    bids: if bids is some(side) { PackedOffers(side) } else { none },
  }
}

pub spec fn PackedSnapshot.unpack(self) -> Snapshot {
  Snapshot {
    market: @market,
    symbol: @symbol,
    as_of: @as_of,
    fee: @fee,
    lot: @lot,
    offers: @offers.unpack(),
    bids: if @bids is some(side) { side.unpack() } else { none },
  }
}

// Unpacks just the side that an order trades with.
pub fn PackedSnapshot.book(self, side: Side) -> Book? {
  claim result == @unpack().book(side)

  offers = match side {
    :buy => @offers.unpack()
    :sell => (try @bids).unpack()
  }

  Book { market: @market, symbol: @symbol, as_of: @as_of, fee: @fee, lot: @lot, offers }
}
