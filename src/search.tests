import ./market { Money }
import ./samples { budget, offer, offering, quantity }

// Returns the shares that are bought, and their cost.
fn totals(order: Order, markets: [Snapshot]) -> (Int, Money) {
  basket = search(order, markets)
  (basket.shares, basket.cost)
}

test "the cheapest offers are taken first, on any market and in any order" {
  markets = [offering([offer(10, 4), offer(10, 1)]), offering([offer(10, 3), offer(10, 2)])]
  expect totals(quantity(25), markets) == (25, 45)
  expect totals(budget(47), markets) == (25, 45)
  expect totals(quantity(25, limit: 2), markets) == (20, 30)
}

test "nothing is bought when nothing is on offer" {
  expect totals(quantity(5), []) == (0, 0)
  expect totals(budget(5), [offering([], fee: 1)]) == (0, 0)
}
