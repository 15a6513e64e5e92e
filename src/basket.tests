import ./market { max_shares }
import ./samples { budget, offer, offering, quantity, whole }

// Buys all that it can of each offer in turn, and returns the shares and their cost.
fn buy_all(order: Order, market: Book) -> (Int, Money) {
  markets = [market]
  var basket = Basket(order, markets)
  for offer in 0..market.offers.size { basket.buy_up_to(Place { market: 0, offer }, max_shares) }

  (basket.shares, basket.cost)
}

test "a purchase stops at the quantity, or when the offer runs out" {
  expect buy_all(quantity(30), offering([offer(50, 2)])) == (30, 60)
  expect buy_all(quantity(70), offering([offer(50, 2)])) == (50, 100)
}

test "a second purchase from an offer gets only what's left of it" {
  markets = [offering([offer(50, 2)])]
  var basket = Basket(quantity(100), markets)
  for _ in 0..3 { basket.buy_up_to(Place { market: 0, offer: 0 }, 30) }

  expect basket.shares == 50
}

test "an offer at the limit price is taken, and one just above it isn't" {
  market = offering([offer(5, 10.0001), offer(5, 10)], fee: 1)
  expect buy_all(quantity(10, limit: 10), market) == (5, 51)
}

test "shares come in whole lots" {
  expect buy_all(quantity(250), offering([offer(900, 1)], lot: 100)) == (200, 200)
  expect buy_all(quantity(900), offering([offer(150, 1), offer(50, 1)], lot: 100)) == (100, 100)
}

test "a whole offer is taken in full or not at all" {
  expect buy_all(quantity(50), offering([whole(50, 1)])) == (50, 50)
  expect buy_all(quantity(49), offering([whole(50, 1)])) == (0, 0)
  expect buy_all(budget(49.9999), offering([whole(50, 1)])) == (0, 0)
  expect buy_all(quantity(900), offering([whole(150, 1)], lot: 100)) == (0, 0)
}

test "a fee is paid once, out of the budget, and only if something is bought" {
  market = offering([offer(1, 10), offer(9, 10)], fee: 5)
  expect buy_all(budget(35), market) == (3, 35)
  expect buy_all(budget(34.9999), market) == (2, 25)
  expect buy_all(budget(14.9999), market) == (0, 0)
  expect buy_all(budget(1), market) == (0, 0)
}
