// Quick plans, which go through the offers in some sequence and take all that they can of each.
import ./basket { Basket, Place }
import ./market { max_shares }

// Returns the offers that could each be bought from next, cheapest first.
pub fn open_offers(basket: Basket) -> List<Place> {
  var places = List<Place>()
  for market, snapshot in basket.markets {
    for offer in 0..snapshot.offers.size {
      place = Place { market, offer }
      if basket.room_for(place, max_shares) > 0 { places.push(place) }
    }
  }

  places.sort_by_int(place => basket.offer(place).price.units)
  places
}

pub fn sweep(take basket: Basket, sequence: [Place]) -> Basket {
  from basket

  for place in sequence { basket.buy_up_to(place, max_shares) }

  basket
}
