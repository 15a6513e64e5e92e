import ./market { max_shares }
import ./samples { budget, offer, offering, quantity, sale, whole, with_commission }

// Buys all that it can of each offer in turn, and returns the shares and their cost.
fn buy_all(order: Order, market: Book) -> (Int, Money) {
  markets = [market]
  var basket = Basket(order, markets)
  for offer in 0..market.offers.size { basket.add_up_to(Place { market: 0, offer }, max_shares) }

  (basket.shares, basket.outlay)
}

test "a purchase stops at the quantity, or when the offer runs out" {
  expect buy_all(quantity(30), offering([offer(50, 2)])) == (30, 60)
  expect buy_all(quantity(70), offering([offer(50, 2)])) == (50, 100)
}

test "a second purchase from an offer gets only what's left of it" {
  markets = [offering([offer(50, 2)])]
  var basket = Basket(quantity(100), markets)
  for _ in 0..3 { basket.add_up_to(Place { market: 0, offer: 0 }, 30) }

  expect basket.shares == 50
}

test "an offer at the limit price is taken, and one just above it isn't" {
  market = offering([offer(5, 10.0001), offer(5, 10)], fee: 1)
  expect buy_all(quantity(10, limit: 10), market) == (5, 51)
}

test "shares come in whole lots" {
  expect buy_all(quantity(250), offering([offer(900, 1)], lot: 100)) == (200, 200)
  expect buy_all(quantity(900), offering([offer(150, 1), offer(50, 1)], lot: 100)) == (100, 100)
}

test "a whole offer is taken in full or not at all" {
  expect buy_all(quantity(50), offering([whole(50, 1)])) == (50, 50)
  expect buy_all(quantity(49), offering([whole(50, 1)])) == (0, 0)
  expect buy_all(budget(49.9999), offering([whole(50, 1)])) == (0, 0)
  expect buy_all(quantity(900), offering([whole(150, 1)], lot: 100)) == (0, 0)
}

test "a fee is paid once, out of the budget, and only if something is bought" {
  market = offering([offer(1, 10), offer(9, 10)], fee: 5)
  expect buy_all(budget(35), market) == (3, 35)
  expect buy_all(budget(34.9999), market) == (2, 25)
  expect buy_all(budget(14.9999), market) == (0, 0)
  expect buy_all(budget(1), market) == (0, 0)
}

// Sells all that it can to each bid in turn, and returns the shares and their proceeds.
fn sell_all(order: Order, markets: [Book]) -> (Int, Money) {
  var basket = Basket(order, markets)
  for market, book in markets {
    for offer in 0..book.offers.size { basket.add_up_to(Place { market, offer }, max_shares) }
  }

  basket.drop_losses()
  (basket.shares, basket.proceeds())
}

test "a sale keeps to its quantity, the lots and the whole bids" {
  expect sell_all(sale(30), [offering([offer(50, 2)])]) == (30, 60)
  expect sell_all(sale(70), [offering([offer(50, 2)])]) == (50, 100)
  expect sell_all(sale(250), [offering([offer(900, 1)], lot: 100)]) == (200, 200)
  expect sell_all(sale(49), [offering([whole(50, 1)])]) == (0, 0)
}

test "a bid at the limit price is taken, and one just below it isn't" {
  market = offering([offer(5, 9.9999), offer(5, 10)], fee: 1)
  expect sell_all(sale(10, limit: 10), [market]) == (5, 49)
}

test "a sale leaves out a market that brings in no more than its fee" {
  free = offering([offer(7, 1)])
  bids = [offer(2, 3), offer(2, 2)]
  expect sell_all(sale(20), [offering(bids, fee: 9.9999), free]) == (11, 7.0001)
  expect sell_all(sale(20), [offering(bids, fee: each(10, 11)), free]) == (7, 7)
}

test "a commission is paid once, out of the budget, and only if something is bought" {
  market = offering([offer(1, 10), offer(9, 10)], fee: 5)
  expect buy_all(with_commission(quantity(3), 2), market) == (3, 37)
  expect buy_all(with_commission(budget(37), 2), market) == (3, 37)
  expect buy_all(with_commission(budget(36.9999), 2), market) == (2, 27)
  expect buy_all(with_commission(budget(each(16.9999, 2, 1)), 2), market) == (0, 0)
}

test "a sale pays one commission for all of its markets, and none if they're all left out" {
  free = offering([offer(7, 1)])
  dear = offering([offer(2, 3)], fee: 6)
  order = with_commission(sale(20), 2)
  expect sell_all(order, [free, free]) == (14, 12)
  expect sell_all(order, [dear, free]) == (7, 5)
  expect sell_all(order, [dear, dear]) == (0, 0)
}
