// Quick plans, which go through the offers in some sequence and take all that they can of each.
import ./basket { Basket, Place }
import ./market { Money, Offer, max_shares }
import ./open_offers { open_offers }

// Each block that's tried in every combination doubles the number of sweeps.
pub const max_combined = 8

// Stops at the first lot or whole bid that raises the target. A market that hasn't covered its fee
// would be dropped, so it counts for nothing.
fn sell_until(edit basket: Basket, sequence: [Place], target: Money) {
  claim basket.is_for(old basket.order, old basket.markets)

  var lacking = target + basket.commission_due() - basket.proceeds()
  for place in sequence {
    if lacking <= 0 { return }

    market = basket.markets[place.market]
    Offer { price, shares, whole } = market.offers[place.offer]
    needed = lacking + max(market.fee - basket.portions[place.market].subtotal, 0)
    wanted = if whole { shares } else { needed.units.ceil_div(price.units).round_up(market.lot) }
    had = basket.shares
    basket.add_up_to(place, wanted)
    lacking = min(lacking, needed - price * (basket.shares - had))
  }
}

pub fn sweep(take basket: Basket, sequence: [Place]) -> Basket {
  from basket
  claim result.is_for(old basket.order, old basket.markets) and result.covers_fees()

  if basket.order.target() is some(target) {
    sell_until(edit basket, sequence, target)
  } else {
    for place in sequence { basket.add_up_to(place, max_shares) }
  }

  basket.drop_losses()
  basket
}

fn moved_to_front(sequence: [Place], is_moved: fn(Place) -> Bool) -> List<Place> {
  sequence.filter(place => is_moved(place)) + sequence.filter(place => not is_moved(place))
}

// The best sequence so far, and what it trades.
type Leader { sequence: List<Place>, basket: Basket }

fn Leader.consider(edit self, take sequence: List<Place>) {
  basket = sweep(Basket(@basket.order, @basket.markets), sequence)
  if basket.is_better_than(@basket) { self = Leader { sequence, basket } }
}

// The fewest shares that can be traded with an offer.
pub fn step_at(basket: Basket, place: Place) -> Size {
  offer = basket.offer(place)
  if offer.whole { offer.shares } else { basket.markets[place.market].lot }
}

// Whether it's worth a sweep to try this whole offer first. A sale's dropped markets would
// otherwise have all of their bids tried again, only to be dropped again.
fn could_help(basket: Basket, block: Place) -> Bool {
  Offer { price, shares, .. } = basket.offer(block)
  basket.taken(block) == 0
    and (not basket.order.is_sale() or price * shares > basket.fee_due(block.market))
}

// Best price first can pay a fee for a handful of shares, or leave no room for a large whole offer.
// So this tries each market last and first, and each whole offer first, and keeps what helps.
pub fn improved_sweep(take empty: Basket) -> Basket {
  claim result.is_for(old empty.order, old empty.markets) and result.covers_fees()

  by_price = open_offers(empty)
  var leader = Leader { sequence: by_price, basket: sweep(empty, by_price) }
  for market in 0..empty.markets.size {
    leader.consider(moved_to_front(leader.sequence, place => place.market != market))
    leader.consider(moved_to_front(leader.sequence, place => place.market == market))
  }

  // A large lot or whole bid can overshoot a target by far, so ever smaller ones are tried first.
  var size = if leader.basket.reaches_target() { leader.basket.shares / 2 } else { 0 }
  while size > 0 {
    leader.consider(moved_to_front(by_price, place => step_at(empty, place) <= size))
    size /= 2
  }

  for block in by_price {
    if empty.offer(block).whole and could_help(leader.basket, block) {
      leader.consider(moved_to_front(leader.sequence, place => place == block))
    }
  }

  leader.basket
}

// Returns every way to choose some of the blocks. The first is to choose none.
pub fn combinations(blocks: [Place]) -> List<List<Place>> {
  var all: List<List<Place>> = [[]]
  for block in blocks { all += all.map(chosen => chosen + [block]) }

  all
}

// Several whole offers may fit an order together, though none of them helps alone. So this tries
// every combination of the largest ones, and fills the rest of the order best price first.
pub fn combined_sweep(take empty: Basket) -> Basket {
  claim result.is_for(old empty.order, old empty.markets) and result.covers_fees()

  by_price = open_offers(empty)
  var blocks = by_price.filter(place => empty.offer(place).whole)
  blocks.sort_by_int(place => -empty.offer(place).shares)
  blocks.truncate(max_combined)
  others = by_price.filter(place => not blocks.has(place))

  var leader = Leader { sequence: others, basket: sweep(empty, others) }
  for chosen in combinations(blocks)[1..] { leader.consider(chosen + others) }

  leader.basket
}
