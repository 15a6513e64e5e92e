// What a market has on offer, and the units that it's measured in.
//
// The ranges keep the cost of the largest order inside an Int, and its reply inside one datagram.
import json { Json }
import time { Timestamp }

pub const max_markets = 16
pub const max_offers = 64
pub const max_shares = 100_000_000

pub type Money = Decimal(4)
pub type Price = Money where 0 < it <= 2_000_000
pub type Fee = Money where 0 <= it <= 1_000_000
pub type Shares = Int where 1 <= it <= max_shares

const name_characters = ascii_set_where(c => c is 'A'..='Z' | '0'..='9' | '.' | '-' | '/' | '_')

// A market's name or a stock's symbol. Small letters are refused, so each has just one spelling.
pub type Name = Text
  where 1 <= it.size <= 24 and it.bytes.all(c => name_characters.has(c)),
    "must be 1 to 24 capital letters, digits or any of .-/_"

pub data Offer is Json {
  price: Price,
  shares: Shares,
  whole: Bool = false,  // It must be taken whole or not at all.
}

pub type Offers = List<Offer> where it.size <= max_offers

// All of one market's waiting offers for one stock, in any order.
pub data Snapshot is Json {
  market: Name,
  symbol: Name,
  as_of: Timestamp,  // Two snapshots can be nanoseconds apart, which a Moment couldn't tell.
  fee: Fee,          // It's charged once for an order that buys anything here.
  lot: Shares,       // Shares are taken from an offer in multiples of this.
  offers: Offers,
}
