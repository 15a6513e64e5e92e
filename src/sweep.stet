// Quick plans, which go through the offers in some sequence and take all that they can of each.
import ./basket { Basket, Place }
import ./market { Money, Offer, max_shares }

// Stops at the first lot or whole bid that raises the target. A market that hasn't covered its fee
// would be dropped, so it counts for nothing.
fn sell_until(edit basket: Basket, sequence: [Place], target: Money) {
  claim basket.is_for(old basket.order, old basket.markets)

  var lacking = target + basket.commission_due() - basket.proceeds()
  for place in sequence {
    if lacking <= 0 { return }

    market = basket.markets[place.market]
    Offer { price, shares, whole } = market.offers[place.offer]
    needed = lacking + max(market.fee - basket.portions[place.market].subtotal, 0)
    wanted = if whole { shares } else { needed.units.ceil_div(price.units).round_up(market.lot) }
    had = basket.shares
    basket.add_up_to(place, wanted)
    lacking = min(lacking, needed - price * (basket.shares - had))
  }
}

pub fn sweep(take basket: Basket, sequence: [Place]) -> Basket {
  from basket
  claim result.is_for(old basket.order, old basket.markets) and result.covers_fees()

  if basket.order.target() is some(target) {
    sell_until(edit basket, sequence, target)
  } else {
    for place in sequence { basket.add_up_to(place, max_shares) }
  }

  basket.drop_losses()
  basket
}

fn moved_to_front(sequence: [Place], is_moved: fn(Place) -> Bool) -> List<Place> {
  sequence.filter(place => is_moved(place)) + sequence.filter(place => not is_moved(place))
}

// The best sequence so far, and what it trades.
type Leader { sequence: List<Place>, basket: Basket }

fn Leader.consider(edit self, take sequence: List<Place>) {
  basket = sweep(Basket(@basket.order, @basket.markets), sequence)
  if basket.is_better_than(@basket) { self = Leader { sequence, basket } }
}

// Whether it's worth a sweep to try this whole offer first. A sale's dropped markets would
// otherwise have all of their bids tried again, only to be dropped again.
fn could_help(basket: Basket, place: Place) -> Bool {
  Offer { price, shares, .. } = basket.offer(place)
  basket.taken(place) == 0
    and (not basket.order.is_sale() or price * shares > basket.fee_due(place.market))
}

// Best price first can pay a fee for a handful of shares, or leave no room for a large whole offer.
// So this tries each market last and first, and each whole offer first, and keeps what helps.
pub fn improved_sweep(take empty: Basket, by_price: [Place]) -> Basket {
  from empty
  claim result.is_for(old empty.order, old empty.markets) and result.covers_fees()

  var leader = Leader { sequence: by_price, basket: sweep(empty, by_price) }
  for market in 0..empty.markets.size {
    leader.consider(moved_to_front(leader.sequence, place => place.market != market))
    leader.consider(moved_to_front(leader.sequence, place => place.market == market))
  }

  // A large lot or whole bid can overshoot a target by far, so ever smaller ones are tried first.
  var size = if leader.basket.reaches_target() { leader.basket.shares / 2 } else { 0 }
  while size > 0 {
    leader.consider(moved_to_front(by_price, place => empty.step_at(place) <= size))
    size /= 2
  }

  for first in by_price {
    if empty.offer(first).whole and could_help(leader.basket, first) {
      leader.consider(moved_to_front(leader.sequence, place => place == first))
    }
  }

  leader.basket
}
