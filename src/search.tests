import random
import ./market { Fee, Money, Offer, Price }
import ./samples { budget, offer, offering, quantity, sale, whole, with_commission }

// Returns the shares that are bought, and their cost.
fn totals(order: Order, markets: [Book]) -> (Int, Money) {
  basket = search(order, markets).basket
  (basket.shares, basket.cost)
}

test "the cheapest offers are taken first, on any market and in any order" {
  markets = [offering([offer(10, 4), offer(10, 1)]), offering([offer(10, 3), offer(10, 2)])]
  expect totals(quantity(25), markets) == (25, 45)
  expect totals(budget(47), markets) == (25, 45)
  expect totals(quantity(25, limit: 2), markets) == (20, 30)
}

test "nothing is bought when nothing is on offer" {
  expect totals(quantity(5), []) == (0, 0)
  expect totals(budget(5), [offering([], fee: 1)]) == (0, 0)
}

test "a market is used only if its prices make up for its fee" {
  markets = [offering([offer(100, 9.9)], fee: 5), offering([offer(100, 10)])]
  expect totals(quantity(49), markets) == (49, 490)
  expect totals(quantity(51), markets) == (51, 509.9)
  expect totals(budget(100), markets) == (10, 100)
}

test "a cheap offer is passed over if it would leave no room for a lot or a whole offer" {
  cheap = offering([offer(10, 1)])
  expect totals(quantity(100), [cheap, offering([offer(500, 2)], lot: 100)]) == (100, 200)
  expect totals(quantity(100), [cheap, offering([whole(95, 2)])]) == (100, 195)
}

test "whole offers are combined to fill the order" {
  markets = [offering([whole(60, 1), whole(50, 2), whole(50, 3), whole(45, 1)])]
  expect totals(quantity(100), markets) == (100, 250)
  expect totals(quantity(99), markets) == (95, 145)
}

test "a budget pays the commission before it buys any shares" {
  markets = [offering([offer(10, 1)], fee: 1), offering([offer(10, 2)])]
  expect totals(with_commission(budget(20), 5), markets) == (12, 20)
  expect totals(with_commission(budget(19.9999), 5), markets) == (11, 18)
  expect totals(with_commission(budget(each(6.9999, 5, 1)), 5), markets) == (0, 0)
}

test "a budget that's nearly all commission is searched exactly and quickly" {
  markets = List.filled(16, offering(List.filled(64, offer(100_000_000, 1))))
  order = with_commission(budget(1_000_100), 1_000_000)
  expect is_quick(order, markets) and totals(order, markets) == (100, 1_000_100)
}

// Few enough shares that every split can be listed.
type Few = Int where 1 <= it <= 6
type SmallOffers = List<(Few, Few, Bool)> where it.size <= 3
type SmallLot = Int where 1 <= it <= 3
data SmallMarket { offers: SmallOffers, fee: Few?, lot: SmallLot }
type SmallMarkets = List<SmallMarket> where it.size <= 4
type Amount = Int where 1 <= it <= 60
data SmallOrder { amount: Amount, is_budget: Bool, limit: Few?, commission: Few? }

fn SmallMarket.book(self) -> Book {
  offers = @offers.map(((shares, price, whole)) => Offer { price: Money(price), shares, whole })
  offering(offers, fee: Money(@fee else 0), lot: @lot)
}

fn SmallOrder.order(self) -> Order {
  limit = @limit.map(price => Money(price))
  order = if @is_budget { budget(Money(@amount), limit) } else { quantity(@amount, limit) }
  with_commission(order, @commission.map(cash => Money(cash)))
}

// Every pair of shares and cost that comes from choosing one from each list.
fn combine(left: [(Int, Int)], right: [(Int, Int)]) -> List<(Int, Int)> {
  Set.of(left.flat_map(a => right.map(b => (a.0 + b.0, a.1 + b.1)))).keys()
}

// The model, which lists all that could be bought and picks the best. It counts costs in Money's
// smallest unit.
fn best_by_listing(order: Order, markets: [Book]) -> (Int, Money) {
  var purchases: List<(Int, Int)> = [(0, 0)]
  for market in markets {
    var here: List<(Int, Int)> = [(0, 0)]
    for Offer { price, shares: size, whole: is_whole } in market.offers {
      if order.limit is some(limit) and price > limit { continue }
      options = List
        .filled_by(size / market.lot + 1, lots => lots * market.lot)
        .filter(n => not is_whole or n == 0 or n == size)
      here = combine(here, options.map(n => (n, n * price.units)))
    }

    fee = market.fee.units
    purchases = combine(purchases, here.map(((n, cost)) => (n, if n > 0 { cost + fee } else { 0 })))
  }

  commission = (order.commission else 0).units
  purchases = purchases.map(((n, cost)) => (n, if n > 0 { cost + commission } else { 0 }))
  allowed = purchases.filter(((n, cost)) => match order.goal {
    :quantity(most) | :sale(most, _) => n <= most
    :budget(cash) => cost <= cash.units
  })

  (shares, least) = allowed.min_by(((n, cost)) => (-n, cost)) else panic("nothing is allowed")
  (shares, Money.units(least))
}

test "the search finds the best of all splits" (order: SmallOrder, markets: SmallMarkets) {
  books = markets.map(market => market.book())
  found = search(order.order(), books)
  expect found.is_best
  expect (found.basket.shares, found.basket.cost) == best_by_listing(order.order(), books)
}

// A small limit on work sends these small orders down the path for large ones.
test "a limited search is honest about being best, and never loses to cheapest first" (
  order: SmallOrder,
  markets: SmallMarkets,
  max_work: u8,
) {
  books = markets.map(market => market.book())
  found = search(order.order(), books, max_work)
  if found.is_best {
    expect (found.basket.shares, found.basket.cost) == best_by_listing(order.order(), books)
  }

  empty = Basket(order.order(), books)
  expect not sweep(empty, open_offers(empty)).is_better_than(found.basket)
}

// Sizes that share some factors and not others, so that the table's stride varies.
const lot_sizes = [1, 7, 100, 1000, 1001, 1500, 25_000, 1_000_003]

// An offer holds only a few lots, or is taken whole, so the model can still list every split.
fn random_market(edit rng: random.Rng, lots: [Int]) -> Book {
  lot = lots[rng.below(lots.size)]
  offers = List.filled_by(1 + rng.below(3), _ => {
    price = Money.units(100_000 + rng.below(30) * 37)
    match rng.below(4) {
      0 => whole(lot * (1 + rng.below(if lot < 100 { 5000 } else { 5 })), price)
      1 => offer(1 + rng.below(4 * lot), price)
      else => offer(lot * (1 + rng.below(3)), price)
    }
  })

  offering(offers, fee: Money.units(rng.below(3) * rng.below(500 * lot)), lot)
}

// Half of the orders have none, and the rest are worth up to a few shares or up to many.
fn random_commission(edit rng: random.Rng) -> Fee? {
  if rng.below(2) == 0 { none } else { Money.units(rng.below(10.pow(5 + rng.below(6)))) }
}

// Half of the orders are within a share, or the smallest coin, of what some split comes to.
fn random_order(edit rng: random.Rng, markets: [Book]) -> Order {
  limit: Price? = if rng.below(4) == 0 { Money.units(100_000 + rng.below(30) * 37) } else { none }
  commission = random_commission(edit rng)
  on_offer = markets.sum(market => market.offers.sum(offer => offer.shares))
  var shares = 1 + rng.below(on_offer), cash = 100_500 * shares
  if rng.below(2) == 0 {
    (filled, cost) = best_by_listing(with_commission(quantity(shares, limit), commission), markets)
    shares = max(filled - 1 + rng.below(3), 1)
    cash = max(cost.units - 1 + rng.below(3), 1)
  }

  order = if rng.below(2) == 0 { quantity(shares, limit) } else { budget(Money.units(cash), limit) }
  with_commission(order, commission)
}

test "a split that's called the best is, with large lots and odd prices too" (seed: u64) {
  var rng = random.new(seed)
  lots = List.filled_by(2, _ => lot_sizes[rng.below(lot_sizes.size)])
  markets = List.filled_by(1 + rng.below(3), _ => random_market(edit rng, lots))
  order = random_order(edit rng, markets)
  found = search(order, markets, max_work: 400_000)
  if found.is_best {
    expect (found.basket.shares, found.basket.cost) == best_by_listing(order, markets)
  }

  empty = Basket(order, markets)
  expect not sweep(empty, open_offers(empty)).is_better_than(found.basket)
}

// Offers of any size, at any price, of which no more than `most_wholes` are whole.
fn random_book(edit rng: random.Rng, most_wholes: Int = 8) -> List<Book> {
  var markets = List<Book>(), wholes_left = most_wholes
  for _ in 0..1 + rng.below(4) {
    lot = [1, 1, 10][rng.below(3)]
    var offers = List<Offer>()
    for _ in 0..1 + rng.below(4) {
      is_whole = wholes_left > 0 and rng.below(3) > 0
      if is_whole { wholes_left -= 1 }
      price = Money.units(100_000 + rng.below(50_000))
      offers.push(Offer { price, shares: lot * (1 + rng.below(2000 / lot)), whole: is_whole })
    }

    markets.push(offering(offers, fee: Money(rng.below(2) * rng.below(30)), lot))
  }

  markets
}

// With no work allowed, the search has only its sweeps. The exact search is proved to be the best.
test "with up to eight whole offers, a large order misses less than a lot and what the fees buy" (
  seed: u64,
) {
  var rng = random.new(seed)
  markets = random_book(edit rng)
  shares = 1 + rng.below(markets.sum(market => market.offers.sum(offer => offer.shares)))
  largest_lot = markets.map(market => market.lot).max() else panic("there's a market")
  fees_in_shares = markets.sum(market => market.fee.units).ceil_div(100_000)
  allowances = [(quantity(shares), 0), (budget(Money(12 * shares)), fees_in_shares)]
  commission = random_commission(edit rng)
  for (terms, allowance) in allowances {
    order = with_commission(terms, commission)
    best = search(order, markets)
    expect best.is_best
    missed = best.basket.shares - search(order, markets, max_work: 0).basket.shares
    expect missed < largest_lot + allowance
  }
}

// Offers of at most eight blocks between them, which are whole offers and lots of any size but 1,
// 10 and 100. Prices are often tied, close or far apart, and a few shares can be all that a market
// has.
fn book_of_few_blocks(edit rng: random.Rng) -> List<Book> {
  var markets = List<Book>(), blocks_left = 8
  for _ in 0..2 + rng.below(5) {
    lot = [1, 1, 10, 100, 100, 2 + rng.below(98), 101 + rng.below(2000)][rng.below(7)]
    var offers = List<Offer>()
    for _ in 0..1 + rng.below(3) {
      price = Money.units(100 * [1000, 1000, 1001, 1100, 1999, 2000][rng.below(6)])
      is_whole = rng.below(4) == 0
      lots = 1 + rng.below(if lot is 1 | 10 | 100 { [150, 3000][rng.below(2)] / lot } else { 3 })
      blocks = if is_whole { 1 } else if lot is 1 | 10 | 100 { 0 } else { lots }
      if blocks > blocks_left { continue }

      blocks_left -= blocks
      spare = if is_whole { 0 } else { rng.below(2) * rng.below(lot) }
      offers.push(Offer { price, shares: lots * lot + spare, whole: is_whole })
    }

    markets.push(offering(offers, fee: Money(rng.below(2) * rng.below(30)), lot))
  }

  markets
}

// A small limit on work sends the order down the path for large ones. The exact search is proved to
// be the best.
fn expect_near_best(order: Order, markets: [Book]) {
  prices = markets.flat_map(market => market.offers.map(offer => offer.price)).sorted()
  fees = markets.sum(market => market.fee)
  best = search(order, markets)
  expect best.is_best
  for max_work in [0, 20_000] {
    rough = search(order, markets, max_work).basket
    missed = best.basket.shares - rough.shares
    if order.goal is :budget(_) {
      expect prices[0] * missed < prices[0] * 100 + fees
    } else {
      expect missed < 100
      least = search(Order { ..order, goal: :quantity(max(rough.shares, 1)) }, markets)
      expect least.is_best
      expect rough.cost <= least.basket.cost + fees + prices[prices.size - 1] * 100
    }
  }
}

test "with up to eight blocks, a large purchase is within 100 shares and the fees of the best" (
  seed: u64,
) {
  var rng = random.new(seed)
  for _ in 0..10 {
    markets = book_of_few_blocks(edit rng)
    shares = 1 + rng.below(markets.sum(market => market.offers.sum(offer => offer.shares)))
    limit: Price? = if rng.below(4) == 0 { 19.99 } else { none }
    commission = random_commission(edit rng)
    for order in [quantity(shares, limit), budget(Money(13 * shares), limit)] {
      expect_near_best(with_commission(order, commission), markets)
    }
  }
}

test "millions of shares are searched exactly if they come in large lots" {
  markets = [
    offering([offer(4_000_000, 1)], lot: 1_000_000),
    offering([whole(1_500_000, 2), offer(9_000_000, 3)], lot: 1500),
  ]
  found = search(quantity(5_200_000), markets)
  expect found.is_best and (found.basket.shares, found.basket.cost) == (5_200_000, 7_600_000)
}

// Like `totals`, for an order that's too large to search exactly.
fn large_totals(order: Order, markets: [Book]) -> (Int, Money) {
  found = search(order, markets, max_work: 100_000)
  expect not found.is_best
  (found.basket.shares, found.basket.cost)
}

test "a large order makes room for a large whole offer" {
  markets = [offering([offer(50_001, 1)]), offering([whole(990_000, 2)])]
  expect large_totals(quantity(1_000_000), markets) == (1_000_000, 1_990_000)

  one_market = [offering([offer(50_001, 1), whole(990_000, 2)])]
  expect large_totals(quantity(1_000_000), one_market) == (1_000_000, 1_990_000)
}

test "a large order is filled if that takes several whole offers together" {
  markets = [
    offering([offer(422_617, 10.23), whole(428_187, 10.5)], fee: 25),
    offering([offer(8685, 10.47), whole(193_002, 10.01)]),
  ]
  expect totals(quantity(918_000), markets) == (918_000, 9_464_315.05)

  blocks = [whole(400_001, 10), whole(300_000, 10.01), whole(300_000, 10.02), whole(300_000, 10.03)]
  expect totals(quantity(900_000), [offering(blocks)]) == (900_000, 9_018_000)
}

test "a large purchase takes several large lots together, if that avoids dear shares" {
  shares = offering([offer(30_000, 10), offer(100_000, 20)])
  lots = offering([offer(100_000, 10.01)], lot: 100_000)
  markets = [shares, shares, lots, lots]
  expect totals(quantity(210_000), markets) == (210_000, 2_102_000)
  expect totals(quantity(260_000), markets) == (260_000, 2_602_000)
  expect totals(budget(2_102_000), markets) == (210_000, 2_102_000)
}

test "a large purchase doesn't take a dear whole offer just to fill its last shares" {
  markets = [
    offering([offer(140_000, 10), whole(80_100, 20)]),
    offering([offer(50_000, 10), whole(200_000, 20)], fee: 1, lot: 100),
    offering([offer(30_000, 10), offer(140_000, 20)], lot: 100),
  ]
  basket = search(quantity(460_050), markets).basket
  expect (basket.shares, basket.cost) == (460_050, 7_001_501)
  expect basket.portions.map(portion => portion.fills.map(fill => fill.shares))
    == [[139_950, 0], [50_000, 200_000], [30_000, 40_100]]
  expect totals(quantity(460_100), markets) == (460_100, 7_002_001)
}

test "a large order doesn't pay a fee that outweighs the saving" {
  markets = [offering([offer(50_000, 0.99)], fee: 1000), offering([offer(9_000_000, 1)])]
  expect large_totals(quantity(1_000_000), markets) == (1_000_000, 1_000_000)
  expect large_totals(budget(1_000_000), markets) == (1_000_000, 1_000_000)
}

test "a large budget pays the commission too" {
  markets = [offering([offer(9_000_000, 1)], fee: 1)]
  expect large_totals(with_commission(budget(1_000_000), 4.95), markets) == (999_994, 999_999.95)
}

test "a large order avoids a fee among three markets too" {
  // No other market could fill it alone.
  half = offering([offer(600_000, 1)])
  few = offering([offer(50_000, 0.99)], fee: 1000)
  expect large_totals(quantity(1_000_000), [few, half, half]) == (1_000_000, 1_000_000)

  // Leaving out either market with a fee would only move the order to the other.
  plenty = offering([offer(9_000_000, 0.99)], fee: 20_000)
  free = offering([offer(9_000_000, 1)])
  expect large_totals(quantity(1_000_000), [plenty, plenty, free]) == (1_000_000, 1_000_000)
}

test "a large order gives up its dearest shares to make room for one more lot" {
  markets = [
    offering([offer(400_000, 1), offer(400_000, 2)]),
    offering([offer(600_000, 3)], lot: 100),
  ]
  expect large_totals(quantity(1_000_010), markets) == (1_000_010, 1_800_120)
}

test "a large order is filled to the last share" {
  markets = [offering([offer(137, 1)]), offering([offer(9_000_000, 2)], lot: 100)]
  expect large_totals(quantity(1_000_010), markets) == (1_000_010, 1_999_910)
}

// Cheapest first falls 10 shares short. Taking all of the dear market first fits, and costs
// 2,599,620.
test "a large order doesn't take a much dearer split just because it fits" {
  markets = [offering([offer(800_000, 2)]), offering([offer(600_000, 3)], lot: 100)]
  expect large_totals(quantity(1_000_010), markets) == (1_000_010, 2_200_120)
}

test "the largest numbers don't overflow" {
  markets = List.filled(16, offering(List.filled(2, offer(100_000_000, 2_000_000)), fee: 1_000_000))
  expect large_totals(quantity(100_000_000), markets) == (100_000_000, 200_000_001_000_000)
  expect large_totals(budget(1_000_000_000_000), markets) == (499_999, 999_999_000_000)

  pennies = List.filled(16, offering(List.filled(2, offer(100_000_000, 0.0001))))
  expect large_totals(budget(1_000_000_000_000), pennies) == (3_200_000_000, 320_000)
}

// Offers of 32 shares are cut into the most pieces that 2,000 shares on a full market can be.
test "an order of 2,000 shares is searched exactly on the hardest full books" {
  markets = List.filled(16, offering(List.filled(64, offer(32, 10)), fee: 1))
  found = search(quantity(2000), markets)
  expect found.is_best and found.basket.cost == 20_001
}

// Returns the shares that are sold, and their proceeds.
fn best_sale(order: Order, markets: [Book]) -> (Int, Money) {
  found = search(order, markets)
  expect found.is_best
  (found.basket.shares, found.basket.proceeds())
}

test "the highest bids are taken first, on any market and in any order" {
  markets = [offering([offer(10, 1), offer(10, 4)]), offering([offer(10, 2), offer(10, 3)])]
  expect best_sale(sale(25), markets) == (25, 80)
  expect best_sale(sale(25, limit: 3), markets) == (20, 70)
  expect best_sale(sale(25, target: 70), markets) == (20, 70)
  expect best_sale(sale(25, target: 70.0001), markets) == (21, 72)
  expect best_sale(sale(25, target: 81), markets) == (25, 80)
  expect best_sale(sale(25, target: 1), []) == (0, 0)
}

test "shares stay unsold where selling them would bring in nothing more" {
  markets = [offering([offer(500, 1)]), offering([offer(500, 0.995)], fee: 9.95)]
  expect best_sale(sale(each(501, 510)), markets) == (500, 500)
  expect best_sale(sale(511), markets) == (511, 500.995)
  expect best_sale(sale(100), [offering([offer(99, 10), whole(100, 9)])]) == (99, 990)
  expect best_sale(sale(100), [offering([offer(90, 10), whole(100, 9)])]) == (90, 900)
}

test "a target is what's raised after the commission" {
  markets = [offering([offer(100, 10)], fee: 1)]
  expect best_sale(with_commission(sale(100, target: 95), 4), markets) == (10, 95)
  expect best_sale(with_commission(sale(100, target: 95), 4.0001), markets) == (11, 104.9999)
  expect best_sale(with_commission(sale(100, target: 999), 4), markets) == (100, 995)
}

test "nothing is sold unless the markets together bring in more than the commission" {
  markets = List.filled(2, offering([offer(3, 1)], fee: 1))
  order = sale(10, target: each(none, 1))
  expect best_sale(with_commission(order, 3.9999), markets) == (6, 0.0001)
  expect best_sale(with_commission(order, each(4, 1_000_000)), markets) == (0, 0)
}

// The model for sales, which lists all that could be sold and picks the best.
fn best_sale_by_listing(order: Order, markets: [Book]) -> (Int, Money) {
  :sale(most, target) = order.goal else panic("this model is for sales")
  var sales: List<(Int, Int)> = [(0, 0)]
  for market in markets {
    var here: List<(Int, Int)> = [(0, 0)]
    for Offer { price, shares: size, whole: is_whole } in market.offers {
      if order.limit is some(limit) and price < limit { continue }
      options = List
        .filled_by(size / market.lot + 1, lots => lots * market.lot)
        .filter(n => not is_whole or n == 0 or n == size)
      here = combine(here, options.map(n => (n, n * price.units)))
    }

    fee = market.fee.units
    worthwhile = here.filter(((_, value)) => value > fee).map(((n, value)) => (n, value - fee))
    sales = combine(sales, worthwhile + [(0, 0)])
  }

  commission = (order.commission else 0).units
  sales = sales.map(((n, cash)) => (n, if n > 0 { cash - commission } else { 0 }))
  allowed = sales.filter(((n, _)) => n <= most)
  enough = allowed.filter(((_, cash)) => target is some(wanted) and cash >= wanted.units)
  (shares, proceeds) = enough.min_by(((n, cash)) => (n, -cash))
    else allowed.min_by(((n, cash)) => (-cash, n))
    else panic("selling nothing is allowed")
  (shares, Money.units(proceeds))
}

data SmallSale { quantity: Amount, target: Amount?, limit: Few?, commission: Few? }

fn SmallSale.order(self) -> Order {
  order = sale(@quantity, @target.map(cash => Money(cash)), @limit.map(price => Money(price)))
  with_commission(order, @commission.map(cash => Money(cash)))
}

test "the search finds the best of all sales" (order: SmallSale, markets: SmallMarkets) {
  books = markets.map(market => market.book())
  expect best_sale(order.order(), books) == best_sale_by_listing(order.order(), books)
}

// The model of taking the highest bids first. It finds the last bid's lots by halving, and shares
// no arithmetic with the sweep.
fn highest_first(order: Order, markets: [Book]) -> (Int, Money) {
  :sale(most, target) = order.goal else panic("this model is for sales")
  var bids = List<(Size, Offer)>()
  for at, market in markets { bids += market.offers.map(bid => (at, bid)) }

  var sold = List<(Size, Int, Money)>()
  for (at, bid) in bids.sorted_by(((_, bid)) => -bid.price.units) {
    if order.limit is some(limit) and bid.price < limit { continue }
    step = if bid.whole { bid.shares } else { markets[at].lot }
    if step % markets[at].lot != 0 { continue }

    var low = 0, high = min(bid.shares, most - sold.sum(each => each.1)) / step
    while low < high {
      middle = (low + high) / 2
      (_, proceeds) = worthwhile_totals(sold + [(at, middle * step, bid.price)], order, markets)
      if target is some(cash) and proceeds >= cash { high = middle } else { low = middle + 1 }
    }

    sold.push((at, high * step, bid.price))
  }

  worthwhile_totals(sold, order, markets)
}

// Each sale is a market's position, shares and a price. Markets that don't pay are left out, and
// all of them are if they don't pay for the commission.
fn worthwhile_totals(sold: [(Size, Int, Money)], order: Order, markets: [Book]) -> (Int, Money) {
  var shares = 0, proceeds: Money = 0
  for at, market in markets {
    here = sold.filter(each => each.0 == at)
    value = here.sum(((_, n, price)) => price * n)
    if value <= market.fee { continue }
    shares += here.sum(each => each.1)
    proceeds += value - market.fee
  }

  commission = order.commission else 0
  if proceeds > commission { (shares, proceeds - commission) } else { (0, 0) }
}

// What any sale is promised, whether or not it's the best.
fn expect_good_sale(basket: Basket) {
  expect if basket.shares > 0 { basket.proceeds() > 0 } else { basket.proceeds() == 0 }
  for at, portion in basket.portions {
    expect portion.shares == 0 or portion.subtotal > basket.markets[at].fee
  }

  (shares, proceeds) = highest_first(basket.order, basket.markets)
  target = basket.order.target()
  expect basket.proceeds() >= min(proceeds, target else proceeds)
  if target is some(cash) and proceeds >= cash { expect basket.shares <= shares }
}

test "a limited search for a sale is honest about being best, and never loses to highest first" (
  order: SmallSale,
  markets: SmallMarkets,
  max_work: u8,
) {
  books = markets.map(market => market.book())
  found = search(order.order(), books, max_work)
  if found.is_best {
    expect (found.basket.shares, found.basket.proceeds())
      == best_sale_by_listing(order.order(), books)
  }

  expect_good_sale(found.basket)
}

// Half of the targets are within the smallest coin of what some split brings in.
fn random_sale(edit rng: random.Rng, markets: [Book]) -> Order {
  limit: Price? = if rng.below(4) == 0 { Money.units(100_000 + rng.below(30) * 37) } else { none }
  shares = 1 + rng.below(markets.sum(market => market.offers.sum(bid => bid.shares)))
  commission = random_commission(edit rng)
  if rng.below(3) == 0 {
    return with_commission(sale(shares, limit: limit), commission)
  }

  fewer = 1 + rng.below(shares)
  var cash = 100_500 * fewer
  if rng.below(2) == 0 {
    smaller = with_commission(sale(fewer, limit: limit), commission)
    cash = max(best_sale_by_listing(smaller, markets).1.units - 1 + rng.below(3), 1)
  }

  with_commission(sale(shares, Money.units(cash), limit), commission)
}

test "a sale that's called the best is, with large lots and odd prices too" (seed: u64) {
  var rng = random.new(seed)
  lots = List.filled_by(2, _ => lot_sizes[rng.below(lot_sizes.size)])
  markets = List.filled_by(1 + rng.below(3), _ => random_market(edit rng, lots))
  order = random_sale(edit rng, markets)
  found = search(order, markets, max_work: 400_000)
  if found.is_best {
    expect (found.basket.shares, found.basket.proceeds()) == best_sale_by_listing(order, markets)
  }

  expect_good_sale(found.basket)
}

test "a sale of 2,000 shares is searched exactly on the hardest full books" {
  markets = List.filled(16, offering(List.filled(64, offer(32, 10)), fee: 1))
  expect best_sale(sale(2000, target: each(none, 19_999, 20_000)), markets) == (2000, 19_999)
}

test "the highest and lowest bids don't overflow a sale's table" {
  top = offering([offer(100_000_000, 2_000_000)], fee: 1_000_000, lot: 50_000_000)
  expect best_sale(sale(100_000_000), [top]) == (100_000_000, 199_999_999_000_000)

  bottom = offering([whole(99_000_000, 0.0001), whole(100_000_000, 0.0001)], fee: 9000)
  expect best_sale(sale(100_000_000), List.filled(16, bottom)) == (100_000_000, 1000)
}

test "a small target is searched exactly and quickly, however large the quantity" {
  markets = [offering([offer(100_000_000, 2)], fee: 1)]
  expect best_sale(sale(100_000_000, target: 1000), markets) == (501, 1001)
  expect is_quick(sale(100_000_000, target: 1000), markets)
  expect not is_quick(sale(100_000_000), markets)
}

// Like `best_sale`, for a sale that's too large to search exactly.
fn large_sale(order: Order, markets: [Book]) -> (Int, Money) {
  found = search(order, markets, max_work: 100_000)
  expect not found.is_best
  (found.basket.shares, found.basket.proceeds())
}

test "a large sale stops at its target, and not before" {
  markets = [offering([offer(400_000, 3), offer(900_000, 2)], fee: 5)]
  expect large_sale(sale(1_000_000, target: 1_999_995), markets) == (800_000, 1_999_995)
  expect large_sale(sale(1_000_000, target: 1_999_995.0001), markets) == (800_001, 1_999_997)
  expect large_sale(sale(1_000_000, target: 9_000_000), markets) == (1_000_000, 2_399_995)
}

test "a large sale passes over a high bid that doesn't cover its fee" {
  markets = [offering([offer(50_000, 2)], fee: 100_000), offering([offer(9_000_000, 1)])]
  expect large_sale(sale(1_000_000), markets) == (1_000_000, 1_000_000)
  expect large_sale(sale(1_000_000, target: 700_000), markets) == (700_000, 700_000)
  expect large_sale(sale(1_000_000), [offering([offer(9_000_000, 1)], fee: 1_000_000)]) == (0, 0)
}

test "a large sale raises its target after the commission, or sells nothing if that takes it all" {
  markets = [offering([offer(9_000_000, 1)], fee: 1)]
  expect large_sale(with_commission(sale(1_000_000, target: 700_000), 4.95), markets)
    == (700_006, 700_000.05)

  order = sale(1_000_000, target: each(none, 1))
  expect large_sale(with_commission(order, 999_998.9999), markets) == (1_000_000, 0.0001)
  expect large_sale(with_commission(order, each(999_999, 1_000_000)), markets) == (0, 0)
}

// Highest first brings in 799,962. Giving up 2 of its shares for one more lot brings in 800,010.
test "a large sale is still found if only refining it covers the commission" {
  markets = [offering([offer(600_012, 1)]), offering([offer(9_000_000, 0.5)], lot: 100)]
  expect large_sale(with_commission(sale(1_000_010), 800_000), markets) == (1_000_010, 10)
}

test "a large sale makes room for a large whole bid" {
  markets = [offering([offer(50_001, 2), whole(990_000, 1)])]
  expect large_sale(sale(1_000_000), markets) == (1_000_000, 1_010_000)
}

test "a large sale doesn't overshoot its target with whole bids where smaller ones would do" {
  blocks = List.filled(20, whole(5_000_001, 10)) + List.filled(20, whole(100_000, 8))
  expect large_sale(sale(100_000_000, target: 2_400_000), [offering(blocks)])
    == (300_000, 2_400_000)
}

test "the largest sale doesn't overflow" {
  markets = [offering([offer(100_000_000, 2_000_000)], fee: 1_000_000)]
  expect large_sale(sale(100_000_000), markets) == (100_000_000, 199_999_999_000_000)
  expect large_sale(sale(100_000_000, target: 1_000_000_000_000), markets)
    == (500_001, 1_000_001_000_000)

  expect large_sale(
    with_commission(sale(100_000_000, target: 1_000_000_000_000), 1_000_000),
    markets,
  ) == (500_001, 1_000_000_000_000)

  pennies = [offering([offer(100_000_000, 0.0001)])]
  expect large_sale(sale(100_000_000, target: 1_000_000_000_000), pennies) == (100_000_000, 10_000)
}

// With no work allowed, the search has only its sweeps. README gives these bounds.
test "a large sale is off by less than the fees and one lot, or one of over eight whole bids" (
  seed: u64,
) {
  var rng = random.new(seed)
  markets = random_book(edit rng, most_wholes: [8, 16][rng.below(2)])
  bids = markets.flat_map(market => market.offers.map(bid => (bid, market.lot)))
  has_many_wholes = bids.count(((bid, _)) => bid.whole) > 8
  var step = 0, step_value: Money = 0
  for (bid, lot) in bids {
    size = if bid.whole and has_many_wholes { bid.shares } else { lot }
    step = max(step, size)
    step_value = max(step_value, bid.price * size)
  }

  fees = markets.sum(market => market.fee)
  shares = 1 + rng.below(bids.sum(((bid, _)) => bid.shares))
  commission = random_commission(edit rng)
  (_, most) = best_sale(with_commission(sale(shares), commission), markets)
  near_most = Money.units(max(most.units - rng.below(400_000), 1))
  for terms in [
    sale(shares),
    sale(shares, near_most),
    sale(shares, Money(1 + rng.below(15 * shares))),
  ] {
    order = with_commission(terms, commission)
    rough = search(order, markets, max_work: 0).basket
    expect_good_sale(rough)
    if rough.reaches_target() {
      // No bid is below 10.
      expect rough.shares - best_sale(order, markets).0 < step + fees.units.ceil_div(100_000)
    } else {
      expect most - rough.proceeds() < step_value + fees
    }
  }
}
