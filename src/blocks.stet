// A quick plan for a purchase among few blocks, which is never far from the best.
//
// A block is a whole offer, or one lot of a size that isn't round. Every combination of blocks is
// tried, so one has just the blocks of the best split. The rest of the order comes from round lots,
// at the lowest prices but for fewer than 100 shares, and with no regard to fees.
import ./basket { Basket, Place }
import ./market { max_shares }
import ./open_offers { open_offers }
import ./sweep { combinations, max_combined, step_at, sweep }

// Each divides the one before, so taking the largest first leaves no gap that could have been
// filled.
const round_lots = [100, 10, 1]

// An offer, and the shares that the order could take from it in round lots.
data RoundOffer { place: Place, lot: Size, shares: Size }

fn is_round(basket: Basket, place: Place) -> Bool {
  not basket.offer(place).whole and round_lots.has(basket.markets[place.market].lot)
}

// Returns the place of each block that the order could take, or none if there are too many.
fn few_blocks(empty: Basket, places: [Place]) -> List<Place>? {
  var blocks = List<Place>()
  for place in places.filter(place => not is_round(empty, place)) {
    count = empty.room_for(place, max_shares) / step_at(empty, place)
    if blocks.size + count > max_combined { return none }
    blocks.grow_by(count, place)
  }

  blocks
}

// Offers of round lots, the cheapest first, and how many shares they have in each of `round_lots`.
type RoundOffers { by_price: List<RoundOffer>, totals: List<Int> }

fn RoundOffers.new(empty: Basket, places: [Place]) -> RoundOffers {
  by_price = places.map(place => RoundOffer {
    place,
    lot: empty.markets[place.market].lot,
    shares: empty.room_for(place, max_shares),
  })

  totals =
    round_lots.map(lot => by_price.sum(offer => if offer.lot == lot { offer.shares } else { 0 }))
  RoundOffers { by_price, totals }
}

// Returns the most shares, up to `wanted`, that the lots add up to.
fn RoundOffers.most_of(self, wanted: Int) -> Int {
  var left = wanted
  for at, lot in round_lots { left -= min(@totals[at], left / lot * lot) }

  wanted - left
}

// Of the cheapest `wanted` shares in lots of up to this size, returns how many are in lots of just
// this size.
fn RoundOffers.among_cheapest(self, wanted: Int, lot: Int) -> Int {
  var left = wanted, found = 0
  for offer in @by_price {
    if left == 0 { break }
    if offer.lot > lot { continue }

    shares = min(offer.shares, left)
    left -= shares
    if offer.lot == lot { found += shares }
  }

  found
}

// Adds as many shares as the lots can make up. Cheapest first could stop a few short, and then lose
// to a much dearer split that happens to fit.
fn RoundOffers.top_up(self, edit basket: Basket, quantity: Size) {
  claim basket.is_for(old basket.order, old basket.markets)

  goal = basket.shares + @most_of(quantity - basket.shares)
  for at, lot in round_lots {
    // This size gets its part of the cheapest shares. That's rounded down to whole lots, or up if
    // the smaller sizes couldn't make up the rest.
    left = goal - basket.shares
    needed = max(left - @totals[at + 1..].sum(), 0).round_up(lot)
    until = basket.shares + max(@among_cheapest(left, lot) / lot * lot, needed)
    for offer in @by_price {
      if basket.shares == until { break }
      if offer.lot == lot { basket.add_up_to(offer.place, until - basket.shares) }
    }
  }
}

// Returns none for a sale, or if the order could take more than eight blocks.
pub fn block_sweep(take empty: Basket) -> Basket? {
  claim if result is some(best) {
    best.is_for(old empty.order, old empty.markets) and best.covers_fees()
  }

  if empty.order.is_sale() { return none }

  by_price = open_offers(empty)
  blocks = try few_blocks(empty, by_price)
  others = by_price.filter(place => is_round(empty, place))
  round_offers = RoundOffers(empty, others)
  var best = empty
  for chosen in combinations(blocks) {
    var basket = empty
    for place in chosen { basket.add_up_to(place, step_at(empty, place)) }

    if empty.order.goal is :quantity(quantity) {
      round_offers.top_up(edit basket, quantity)
    } else {
      basket = sweep(basket, others)
    }

    if basket.is_better_than(best) { best = basket }
  }

  best
}
