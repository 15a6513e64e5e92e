// What a market has on offer, and the units that it's measured in.
//
// The ranges keep the value of the largest order inside an Int, and its reply inside one datagram.
import json { Json }
import time { Timestamp }

pub const max_markets = 16
pub const max_offers = 64
pub const max_shares = 100_000_000
pub const max_price = 2_000_000

pub type Money = Decimal(4)
pub type Price = Money where 0 < it <= max_price
pub type Fee = Money where 0 <= it <= 1_000_000
pub type Shares = Int where 1 <= it <= max_shares

const name_characters = ascii_set_where(c => c is 'A'..='Z' | '0'..='9' | '.' | '-' | '/' | '_')

// A market's name or a stock's symbol. Small letters are refused, so each has just one spelling.
pub type Name = Text
  where 1 <= it.size <= 24 and it.bytes.all(c => name_characters.has(c)),
    "must be 1 to 24 capital letters, digits or any of .-/_"

// A seller's offer or a buyer's bid, which is an offer to buy.
pub data Offer is Json {
  price: Price,
  shares: Shares,
  whole: Bool = false,  // It must be taken whole or not at all.
}

pub type Offers = List<Offer> where it.size <= max_offers

// All of one market's waiting offers and bids for one stock, in any order.
pub data Snapshot {
  market: Name,
  symbol: Name,
  as_of: Timestamp,  // Two snapshots can be nanoseconds apart, which a Moment couldn't tell.
  fee: Fee,          // It's charged once for an order that trades anything here.
  lot: Shares,       // Shares are traded with an offer or a bid in multiples of this.
  offers: Offers,
  bids: Offers? = none,  // none if the snapshot says nothing about buyers
}

pub Snapshot is Json { null_is_none = false }

// What the investor does.
pub type Side = buy | sell
pub Side is Json

// The side of a snapshot that an order trades with. For a sale, `offers` holds the bids.
pub data Book {
  market: Name,
  symbol: Name,
  as_of: Timestamp,
  fee: Fee,
  lot: Shares,
  offers: Offers,
}

// No market has two books.
pub spec fn are_different(markets: [Book]) -> Bool {
  every i in 0..markets.size {
    every j in 0..i { markets[j].market != markets[i].market }
  }
}

// Returns none if the snapshot says nothing about that side. `PackedSnapshot.book` is held to this.
pub spec fn Snapshot.book(self, side: Side) -> Book? {
  claim (result is none) == (side == :sell and @bids is none)
  claim if result is some(book) {
    (book.market, book.symbol, book.as_of, book.fee, book.lot)
        == (@market, @symbol, @as_of, @fee, @lot)
      and if side == :sell { @bids == some(book.offers) } else { @offers == book.offers }
  }

  offers = match side {
    :buy => @offers
    :sell => try @bids
  }

  Book { market: @market, symbol: @symbol, as_of: @as_of, fee: @fee, lot: @lot, offers }
}
