// Short ways to write markets and orders in tests, and to read a split.
import time { Timestamp }
import ./basket { Basket }
import ./market { Book, Fee, Money, Name, Offer, Offers, Price, Shares, Side, Snapshot }
import ./order { Cash, Order }

pub fn offer(shares: Shares, price: Price) -> Offer { Offer { price, shares } }

pub fn whole(shares: Shares, price: Price) -> Offer { Offer { price, shares, whole: true } }

pub fn offering(take offers: Offers, fee: Fee = 0, lot: Shares = 1, name: Name = "EAST") -> Book {
  Book { market: name, symbol: "ACME", as_of: Timestamp.of(Moment.epoch()), fee, lot, offers }
}

// The side of a snapshot that an order should be shown, if it has that side.
pub fn book_of(snapshot: Snapshot, side: Side) -> Book? {
  Snapshot { market, symbol, as_of, fee, lot, offers, bids } = snapshot
  Book { market, symbol, as_of, fee, lot, offers: if side == :buy { offers } else { try bids } }
}

pub fn quantity(shares: Shares, limit: Price? = none) -> Order {
  Order { goal: :quantity(shares), limit }
}

pub fn budget(cash: Cash, limit: Price? = none) -> Order { Order { goal: :budget(cash), limit } }

pub fn sale(shares: Shares, target: Cash? = none, limit: Price? = none) -> Order {
  Order { goal: :sale(shares, target), limit }
}

pub fn with_commission(order: Order, commission: Fee?) -> Order { Order { ..order, commission } }

// Returns the shares that are traded, and their cost or proceeds.
pub fn totals_of(basket: Basket) -> (Int, Money) {
  (basket.shares, if basket.order.is_sale() { basket.proceeds() } else { basket.outlay })
}
