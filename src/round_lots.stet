// Fills a purchase's quantity as closely as its offers of round lots allow.
import ./basket { Basket, Place }
import ./market { max_shares }

// Each divides the one before, so taking the largest first leaves no gap that could have been
// filled.
const round_lots = [100, 10, 1]

// An offer, and the shares that the order could take from it in round lots.
data RoundOffer { place: Place, lot: Size, shares: Size }

pub fn is_round(basket: Basket, place: Place) -> Bool {
  not basket.offer(place).whole and round_lots.has(basket.markets[place.market].lot)
}

// Offers of round lots, the cheapest first, and how many shares they have in each of `round_lots`.
pub type RoundOffers { by_price: List<RoundOffer>, totals: List<Int> }

pub fn RoundOffers.new(empty: Basket, places: [Place]) -> RoundOffers {
  by_price = places.map(place => RoundOffer {
    place,
    lot: empty.markets[place.market].lot,
    shares: empty.room_for(place, max_shares),
  })

  totals =
    round_lots.map(lot => by_price.sum(offer => if offer.lot == lot { offer.shares } else { 0 }))
  RoundOffers { by_price, totals }
}

// Returns the most shares, up to `wanted`, that the lots add up to.
fn RoundOffers.most_of(self, wanted: Int) -> Int {
  var left = wanted
  for at, lot in round_lots { left -= min(@totals[at], left / lot * lot) }

  wanted - left
}

// Of the cheapest `wanted` shares in lots of up to this size, returns how many are in lots of just
// this size.
fn RoundOffers.among_cheapest(self, wanted: Int, lot: Int) -> Int {
  var left = wanted, found = 0
  for offer in @by_price {
    if left == 0 { break }
    if offer.lot > lot { continue }

    shares = min(offer.shares, left)
    left -= shares
    if offer.lot == lot { found += shares }
  }

  found
}

// Adds as many shares as the lots can make up. Cheapest first could stop a few short, and then lose
// to a much dearer split that happens to fit.
pub fn RoundOffers.top_up(self, edit basket: Basket, quantity: Size) {
  claim basket.is_for(old basket.order, old basket.markets)

  goal = basket.shares + @most_of(quantity - basket.shares)
  for at, lot in round_lots {
    // This size gets its part of the cheapest shares. That's rounded down to whole lots, or up if
    // the smaller sizes couldn't make up the rest.
    left = goal - basket.shares
    needed = max(left - @totals[at + 1..].sum(), 0).round_up(lot)
    until = basket.shares + max(@among_cheapest(left, lot) / lot * lot, needed)
    for offer in @by_price {
      if basket.shares == until { break }
      if offer.lot == lot { basket.add_up_to(offer.place, until - basket.shares) }
    }
  }
}
