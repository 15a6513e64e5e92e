// Chooses which offers an order takes: the most shares, and among those splits the cheapest.
import ./basket { Basket }
import ./knapsack { Knapsack, most_shares }
import ./market { Snapshot }
import ./order { Order }
import ./sweep { open_offers, sweep }

// `is_best` is false if the order was too large to compare every split.
pub data Found { basket: Basket, is_best: Bool }

pub fn search(order: Order, markets: [Snapshot], max_work: Int = knapsack.max_work) -> Found {
  claim result.basket.order == order and result.basket.markets == markets

  empty = Basket(order, markets)
  everything = Knapsack(empty, most_shares(empty))
  if everything.work() <= max_work {
    return Found { basket: everything.fill(empty), is_best: true }
  }

  Found { basket: sweep(empty, open_offers(empty)), is_best: false }
}
