// Chooses which offers an order takes.
import ./basket { Basket }
import ./market { Snapshot }
import ./order { Order }
import ./sweep { open_offers, sweep }

pub fn search(order: Order, markets: [Snapshot]) -> Basket {
  claim result.order == order and result.markets == markets

  empty = Basket(order, markets)
  sweep(empty, open_offers(empty))
}
