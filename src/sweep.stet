// Quick plans, which go through the offers in some sequence and take all that they can of each.
import ./basket { Basket, Place }
import ./market { max_shares }

// Each whole offer that's tried in every combination doubles the number of sweeps.
const max_combined = 8

pub spec fn charge_at(basket: Basket, place: Place) -> Int {
  market = basket.markets.get(place.market) else return 0
  offer = market.offers.get(place.offer) else return 0
  basket.order.charge(offer.price)
}

// Each offer that could be traded with next is listed once, and the best prices come first.
pub spec fn are_open_offers(places: [Place], basket: Basket) -> Bool {
  (every place in places { charge_at(basket, place) > 0 })
    and (every place: Place {
      every shares: Int {
        if basket.can_add(place, shares) { places.has(place) }
      }
    })
    and every i in 0..places.size {
      every j in 0..i {
        places[j] != places[i] and charge_at(basket, places[j]) <= charge_at(basket, places[i])
      }
    }
}

// The open offers before this one are listed once each.
spec fn are_listed(places: [Place], basket: Basket, market: Int, offer: Int) -> Bool {
  (every place in places {
    charge_at(basket, place) > 0
      and (place.market < market or (place.market == market and place.offer < offer))
  })
    and (every place: Place {
      every shares: Int {
        if basket.can_add(place, shares)
            and (place.market < market or (place.market == market and place.offer < offer)) {
          places.has(place)
        }
      }
    })
    and every i in 0..places.size {
      every j in 0..i { places[j] != places[i] }
    }
}

// Returns the offers that could each be traded with next: the cheapest first, or the highest bid.
pub fn open_offers(basket: Basket) -> List<Place> {
  claim are_open_offers(result, basket)

  var places = List<Place>()
  for market, book in basket.markets {
    for offer in 0..book.offers.size {
      invariant are_listed(places, basket, market, offer)

      place = Place { market, offer }
      if basket.room_for(place, max_shares) > 0 { places.push(place) }
    }
  }

  places.sort_by_int(place => basket.order.charge(basket.offer(place).price))
  places
}

pub fn sweep(take basket: Basket, sequence: [Place]) -> Basket {
  from basket

  for place in sequence { basket.add_up_to(place, max_shares) }

  basket
}

fn moved_to_front(sequence: [Place], is_moved: fn(Place) -> Bool) -> List<Place> {
  sequence.filter(place => is_moved(place)) + sequence.filter(place => not is_moved(place))
}

// The best sequence so far, and what it buys.
type Leader { sequence: List<Place>, basket: Basket }

fn Leader.consider(edit self, take sequence: List<Place>) {
  basket = sweep(Basket(@basket.order, @basket.markets), sequence)
  if basket.is_better_than(@basket) { self = Leader { sequence, basket } }
}

// Cheapest first can pay a fee for a handful of shares, or leave no room for a large whole offer.
// So this tries each market last and first, and each whole offer first, and keeps what helps.
pub fn improved_sweep(take empty: Basket) -> Basket {
  claim result.is_for(old empty.order, old empty.markets)

  by_price = open_offers(empty)
  var leader = Leader { sequence: by_price, basket: sweep(empty, by_price) }
  for market in 0..empty.markets.size {
    leader.consider(moved_to_front(leader.sequence, place => place.market != market))
    leader.consider(moved_to_front(leader.sequence, place => place.market == market))
  }

  for block in by_price {
    if empty.offer(block).whole and leader.basket.taken(block) == 0 {
      leader.consider(moved_to_front(leader.sequence, place => place == block))
    }
  }

  leader.basket
}

// Several whole offers may fit an order together, though none of them helps alone. So this tries
// every combination of the largest ones, and fills the rest of the order cheapest first.
pub fn combined_sweep(take empty: Basket) -> Basket {
  claim result.is_for(old empty.order, old empty.markets)

  by_price = open_offers(empty)
  var blocks = by_price.filter(place => empty.offer(place).whole)
  blocks.sort_by_int(place => -empty.offer(place).shares)
  blocks.truncate(max_combined)
  others = by_price.filter(place => not blocks.has(place))

  var combinations: List<List<Place>> = [[]]
  for block in blocks { combinations += combinations.map(chosen => chosen + [block]) }

  var leader = Leader { sequence: others, basket: sweep(empty, others) }
  for chosen in combinations[1..] { leader.consider(chosen + others) }

  leader.basket
}
