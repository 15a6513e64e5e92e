// Lists the offers that an order could trade with, best price first. Every plan starts from that
// list, and the exact search's proof rests on what's claimed of it.
import ./basket { Basket, Place }
import ./market { max_shares }
import ./score { share_score }

pub spec fn share_score_at(basket: Basket, place: Place) -> Int {
  market = basket.markets.get(place.market) else return 0
  offer = market.offers.get(place.offer) else return 0
  share_score(basket.order, offer.price)
}

// Each offer that could be traded with next is listed once, and the best prices come first.
pub spec fn are_open_offers(places: [Place], basket: Basket) -> Bool {
  (every place in places { share_score_at(basket, place) > 0 })
    and (every place: Place {
      every shares: Int {
        if basket.can_add(place, shares) { places.has(place) }
      }
    })
    and every i in 0..places.size {
      every j in 0..i {
        places[j] != places[i]
          and share_score_at(basket, places[j]) <= share_score_at(basket, places[i])
      }
    }
}

// The open offers before this one are listed once each.
spec fn are_listed(places: [Place], basket: Basket, market: Int, offer: Int) -> Bool {
  (every place in places {
    share_score_at(basket, place) > 0
      and (place.market < market or (place.market == market and place.offer < offer))
  })
    and (every place: Place {
      every shares: Int {
        if basket.can_add(place, shares)
            and (place.market < market or (place.market == market and place.offer < offer)) {
          places.has(place)
        }
      }
    })
    and every i in 0..places.size {
      every j in 0..i { places[j] != places[i] }
    }
}

// Returns the offers that could each be traded with next: the cheapest first, or the highest bid.
pub fn open_offers(basket: Basket) -> List<Place> {
  claim are_open_offers(result, basket)

  var places = List<Place>()
  for market, book in basket.markets {
    for offer in 0..book.offers.size {
      invariant are_listed(places, basket, market, offer)

      place = Place { market, offer }
      if basket.room_for(place, max_shares) > 0 { places.push(place) }
    }
  }

  places.sort_by_int(place => share_score(basket.order, basket.offer(place).price))
  places
}
