// Compares the search with the models, and holds it to README.md's bounds, on generated orders.
import random
import ../basket { Basket }
import ../market { Book, Money, Price, Side }
import ../open_offers { open_offers }
import ../order { Order }
import ../samples { budget, quantity, sale, totals_of, with_commission }
import ../search { Found, search }
import ../sweep { sweep }
import ./generators {
  SmallMarkets, SmallTerms, books_of_few_blocks, books_of_few_wholes, books_of_large_lots,
  random_commission, random_order, random_shares, small_books, small_orders,
}
import ./models { best_by_listing, highest_first }

// What any sale is promised, whether or not it's the best.
fn expect_good_sale(basket: Basket) {
  expect if basket.shares > 0 { basket.proceeds() > 0 } else { basket.proceeds() == 0 }
  for at, portion in basket.portions {
    expect portion.shares == 0 or portion.subtotal > basket.markets[at].fee
  }

  (shares, proceeds) = highest_first(basket.order, basket.markets)
  target = basket.order.target()
  expect basket.proceeds() >= min(proceeds, target else proceeds)
  if target is some(cash) and proceeds >= cash { expect basket.shares <= shares }
}

// A split that's called the best is, and no split loses to taking the best prices first.
fn expect_honest(found: Found, order: Order, markets: [Book]) {
  if found.is_best {
    expect totals_of(found.basket) == best_by_listing(order, markets)
  }

  if order.is_sale() {
    expect_good_sale(found.basket)
  } else {
    empty = Basket(order, markets)
    expect not sweep(empty, open_offers(empty)).is_better_than(found.basket)
  }
}

test "the search finds the best of all splits" (terms: SmallTerms, markets: SmallMarkets) {
  books = small_books(markets)
  for order in small_orders(terms) {
    found = search(order, books)
    expect found.is_best and totals_of(found.basket) == best_by_listing(order, books)
  }
}

// A small limit on work sends these small orders down the path for large ones.
test "a limited search is honest about being best, and never loses to best price first" (
  terms: SmallTerms,
  markets: SmallMarkets,
  max_work: u8,
) {
  books = small_books(markets)
  for order in small_orders(terms) { expect_honest(search(order, books, max_work), order, books) }
}

test "a split that's called the best is, with large lots and odd prices too" (seed: u64) {
  var rng = random.new(seed)
  markets = books_of_large_lots(edit rng)
  for side in Side.all {
    order = random_order(edit rng, side, markets)
    expect_honest(search(order, markets, max_work: 400_000), order, markets)
  }
}

// The bounds are measured from the exact search, which is proved to be the best.
fn best_split(order: Order, markets: [Book]) -> Basket {
  found = search(order, markets)
  expect found.is_best
  found.basket
}

// With no work allowed, the search has only its plans. Lots of 10 are round, so the blocks are
// combined. Lots of 7 make too many blocks, so the whole offers are.
test "with up to eight whole offers, a large purchase misses less than a lot and what fees buy" (
  seed: u64,
) {
  var rng = random.new(seed)
  markets = books_of_few_wholes(edit rng, most_wholes: 8, lot_size: each(10, 7))
  shares = random_shares(edit rng, markets)
  largest_lot = markets.map(market => market.lot).max() else panic("there's a market")
  fees_in_shares = markets.sum(market => market.fee.units).ceil_div(100_000)
  allowances = [(quantity(shares), 0), (budget(Money(12 * shares)), fees_in_shares)]
  commission = random_commission(edit rng)
  for (terms, allowance) in allowances {
    order = with_commission(terms, commission)
    missed = best_split(order, markets).shares - search(order, markets, max_work: 0).basket.shares
    expect missed < largest_lot + allowance
  }
}

// A small limit on work sends the order down the path for large ones.
fn expect_near_best(order: Order, markets: [Book]) {
  prices = markets.flat_map(market => market.offers.map(offer => offer.price)).sorted()
  fees = markets.sum(market => market.fee)
  best = best_split(order, markets)
  for max_work in [0, 20_000] {
    rough = search(order, markets, max_work).basket
    missed = best.shares - rough.shares
    if order.goal is :budget(_) {
      expect prices[0] * missed < prices[0] * 100 + fees
    } else {
      expect missed < 100
      least = best_split(Order { ..order, goal: :quantity(max(rough.shares, 1)) }, markets)
      expect rough.outlay <= least.outlay + fees + prices[prices.size - 1] * 100
    }
  }
}

test "with up to eight blocks, a large purchase is within 100 shares and the fees of the best" (
  seed: u64,
) {
  var rng = random.new(seed)
  for _ in 0..10 {
    markets = books_of_few_blocks(edit rng)
    shares = random_shares(edit rng, markets)
    limit: Price? = if rng.below(4) == 0 { 19.99 } else { none }
    commission = random_commission(edit rng)
    for order in [quantity(shares, limit), budget(Money(13 * shares), limit)] {
      expect_near_best(with_commission(order, commission), markets)
    }
  }
}

// With no work allowed, the search has only its plans.
test "a large sale is off by less than the fees and one lot, or one of over eight whole bids" (
  seed: u64,
) {
  var rng = random.new(seed)
  markets = books_of_few_wholes(edit rng, most_wholes: [8, 16][rng.below(2)])
  bids = markets.flat_map(market => market.offers.map(bid => (bid, market.lot)))
  has_many_wholes = bids.count(((bid, _)) => bid.whole) > 8
  var step = 0, step_value: Money = 0
  for (bid, lot) in bids {
    size = if bid.whole and has_many_wholes { bid.shares } else { lot }
    step = max(step, size)
    step_value = max(step_value, bid.price * size)
  }

  fees = markets.sum(market => market.fee)
  shares = random_shares(edit rng, markets)
  commission = random_commission(edit rng)
  most = best_split(with_commission(sale(shares), commission), markets).proceeds()
  near_most = Money.units(max(most.units - rng.below(400_000), 1))
  for terms in [
    sale(shares),
    sale(shares, near_most),
    sale(shares, Money(1 + rng.below(15 * shares))),
  ] {
    order = with_commission(terms, commission)
    rough = search(order, markets, max_work: 0).basket
    expect_good_sale(rough)
    if rough.reaches_target() {
      // No bid is below 10.
      expect rough.shares - best_split(order, markets).shares < step + fees.units.ceil_div(100_000)
    } else {
      expect most - rough.proceeds() < step_value + fees
    }
  }
}
