// Quick plans, which go through the offers in some sequence and take all that they can of each.
import ./basket { Basket, Place }
import ./market { max_shares }

// Returns the offers that could each be bought from next, cheapest first.
pub fn open_offers(basket: Basket) -> List<Place> {
  var places = List<Place>()
  for market, snapshot in basket.markets {
    for offer in 0..snapshot.offers.size {
      place = Place { market, offer }
      if basket.room_for(place, max_shares) > 0 { places.push(place) }
    }
  }

  places.sort_by_int(place => basket.offer(place).price.units)
  places
}

pub fn sweep(take basket: Basket, sequence: [Place]) -> Basket {
  from basket

  for place in sequence { basket.buy_up_to(place, max_shares) }

  basket
}

fn moved_to_front(sequence: [Place], is_moved: fn(Place) -> Bool) -> List<Place> {
  sequence.filter(place => is_moved(place)) + sequence.filter(place => not is_moved(place))
}

// The best sequence so far, and what it buys.
type Leader { sequence: List<Place>, basket: Basket }

fn Leader.consider(edit self, take sequence: List<Place>) {
  basket = sweep(Basket(@basket.order, @basket.markets), sequence)
  if basket.is_better_than(@basket) { self = Leader { sequence, basket } }
}

// Cheapest first can pay a fee for a handful of shares, or leave no room for a large whole offer.
// So this tries each market last and first, and each whole offer first, and keeps what helps.
pub fn improved_sweep(take empty: Basket) -> Basket {
  claim result.is_for(old empty.order, old empty.markets)

  by_price = open_offers(empty)
  var leader = Leader { sequence: by_price, basket: sweep(empty, by_price) }
  for market in 0..empty.markets.size {
    leader.consider(moved_to_front(leader.sequence, place => place.market != market))
    leader.consider(moved_to_front(leader.sequence, place => place.market == market))
  }

  for block in by_price {
    if empty.offer(block).whole and leader.basket.taken(block) == 0 {
      leader.consider(moved_to_front(leader.sequence, place => place == block))
    }
  }

  leader.basket
}
