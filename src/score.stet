// A score is the search's own measure of some shares, in Money's smallest unit. Lower is better.
//
// It's their outlay without the commission, plus a surcharge for each share that's sold. So a
// sale's scores are above zero, as a purchase's are, and one search serves both. Among splits of
// the same number of shares, the surcharge doesn't change which is the best.
import ./market { Money, Price, max_price }
import ./order { Order }

pub const sale_surcharge = Money(max_price).units + 1

pub fn surcharge_per_share(order: Order) -> Int {
  if order.is_sale() { sale_surcharge } else { 0 }
}

// The score of one share at this price. It's lowest for the cheapest offer, or the highest bid.
pub fn share_score(order: Order, price: Price) -> Int {
  if order.is_sale() { sale_surcharge - price.units } else { price.units }
}
