// Examples of the split that's chosen. search_tests/ has generated orders, and the limits on work.
import ./market { Money }
import ./samples { budget, offer, offering, quantity, sale, totals_of, whole, with_commission }

// A split's shares and their cost or proceeds. It's `good` if it isn't called the best.
type Totals = best(Int, Money) | good(Int, Money)

fn totals(order: Order, markets: [Book], max_work: Int = knapsack.max_work) -> Totals {
  found = search(order, markets, max_work)
  (shares, cash) = totals_of(found.basket)
  if found.is_best { :best(shares, cash) } else { :good(shares, cash) }
}

// Orders that are searched exactly.

test "the cheapest offers are taken first, on any market and in any order" {
  markets = [offering([offer(10, 4), offer(10, 1)]), offering([offer(10, 3), offer(10, 2)])]
  expect totals(quantity(25), markets) == :best(25, 45)
  expect totals(budget(47), markets) == :best(25, 45)
  expect totals(quantity(25, limit: 2), markets) == :best(20, 30)
}

test "the highest bids are taken first, on any market and in any order" {
  markets = [offering([offer(10, 1), offer(10, 4)]), offering([offer(10, 2), offer(10, 3)])]
  expect totals(sale(25), markets) == :best(25, 80)
  expect totals(sale(25, limit: 3), markets) == :best(20, 70)
  expect totals(sale(25, target: 70), markets) == :best(20, 70)
  expect totals(sale(25, target: 70.0001), markets) == :best(21, 72)
  expect totals(sale(25, target: 81), markets) == :best(25, 80)
  expect totals(sale(25, target: 1), []) == :best(0, 0)
}

test "nothing is bought when nothing is on offer" {
  expect totals(quantity(5), []) == :best(0, 0)
  expect totals(budget(5), [offering([], fee: 1)]) == :best(0, 0)
}

test "a market is used only if its prices make up for its fee" {
  markets = [offering([offer(100, 9.9)], fee: 5), offering([offer(100, 10)])]
  expect totals(quantity(49), markets) == :best(49, 490)
  expect totals(quantity(51), markets) == :best(51, 509.9)
  expect totals(budget(100), markets) == :best(10, 100)
}

test "shares stay unsold where selling them would bring in nothing more" {
  markets = [offering([offer(500, 1)]), offering([offer(500, 0.995)], fee: 9.95)]
  expect totals(sale(each(501, 510)), markets) == :best(500, 500)
  expect totals(sale(511), markets) == :best(511, 500.995)
  expect totals(sale(100), [offering([offer(99, 10), whole(100, 9)])]) == :best(99, 990)
  expect totals(sale(100), [offering([offer(90, 10), whole(100, 9)])]) == :best(90, 900)
}

test "a cheap offer is passed over if it would leave no room for a lot or a whole offer" {
  cheap = offering([offer(10, 1)])
  expect totals(quantity(100), [cheap, offering([offer(500, 2)], lot: 100)]) == :best(100, 200)
  expect totals(quantity(100), [cheap, offering([whole(95, 2)])]) == :best(100, 195)
}

test "whole offers are combined to fill the order" {
  markets = [offering([whole(60, 1), whole(50, 2), whole(50, 3), whole(45, 1)])]
  expect totals(quantity(100), markets) == :best(100, 250)
  expect totals(quantity(99), markets) == :best(95, 145)
}

test "a budget pays the commission before it buys any shares" {
  markets = [offering([offer(10, 1)], fee: 1), offering([offer(10, 2)])]
  expect totals(with_commission(budget(20), 5), markets) == :best(12, 20)
  expect totals(with_commission(budget(19.9999), 5), markets) == :best(11, 18)
  expect totals(with_commission(budget(each(6.9999, 5, 1)), 5), markets) == :best(0, 0)
}

test "a target is what's raised after the commission" {
  markets = [offering([offer(100, 10)], fee: 1)]
  expect totals(with_commission(sale(100, target: 95), 4), markets) == :best(10, 95)
  expect totals(with_commission(sale(100, target: 95), 4.0001), markets) == :best(11, 104.9999)
  expect totals(with_commission(sale(100, target: 999), 4), markets) == :best(100, 995)
}

test "nothing is sold unless the markets together bring in more than the commission" {
  markets = List.filled(2, offering([offer(3, 1)], fee: 1))
  order = sale(10, target: each(none, 1))
  expect totals(with_commission(order, 3.9999), markets) == :best(6, 0.0001)
  expect totals(with_commission(order, each(4, 1_000_000)), markets) == :best(0, 0)
}

test "a budget that's nearly all commission is searched exactly and quickly" {
  markets = List.filled(16, offering(List.filled(64, offer(100_000_000, 1))))
  order = with_commission(budget(1_000_100), 1_000_000)
  expect is_quick(order, markets) and totals(order, markets) == :best(100, 1_000_100)
}

test "a small target is searched exactly and quickly, however large the quantity" {
  markets = [offering([offer(100_000_000, 2)], fee: 1)]
  expect totals(sale(100_000_000, target: 1000), markets) == :best(501, 1001)
  expect is_quick(sale(100_000_000, target: 1000), markets)
  expect not is_quick(sale(100_000_000), markets)
}

test "millions of shares are searched exactly if they come in large lots" {
  markets = [
    offering([offer(4_000_000, 1)], lot: 1_000_000),
    offering([whole(1_500_000, 2), offer(9_000_000, 3)], lot: 1500),
  ]
  expect totals(quantity(5_200_000), markets) == :best(5_200_000, 7_600_000)
}

// Offers of 32 shares are cut into the most pieces that 2,000 shares on a full market can be.
test "an order of 2,000 shares is searched exactly on the hardest full books" {
  markets = List.filled(16, offering(List.filled(64, offer(32, 10)), fee: 1))
  expect totals(quantity(2000), markets) == :best(2000, 20_001)
  expect totals(sale(2000, target: each(none, 19_999, 20_000)), markets) == :best(2000, 19_999)
}

test "the highest and lowest bids don't overflow a sale's table" {
  top = offering([offer(100_000_000, 2_000_000)], fee: 1_000_000, lot: 50_000_000)
  expect totals(sale(100_000_000), [top]) == :best(100_000_000, 199_999_999_000_000)

  bottom = offering([whole(99_000_000, 0.0001), whole(100_000_000, 0.0001)], fee: 9000)
  expect totals(sale(100_000_000), List.filled(16, bottom)) == :best(100_000_000, 1000)
}

// Orders that are too large to search exactly.

// With this limit on work, little of a plan is refined afterward.
const little_work = 100_000

test "a large order makes room for a large whole offer or bid" {
  markets = [offering([offer(50_001, 1)]), offering([whole(990_000, 2)])]
  expect totals(quantity(1_000_000), markets, little_work) == :good(1_000_000, 1_990_000)

  one_market = [offering([offer(50_001, 1), whole(990_000, 2)])]
  expect totals(quantity(1_000_000), one_market, little_work) == :good(1_000_000, 1_990_000)

  bids = [offering([offer(50_001, 2), whole(990_000, 1)])]
  expect totals(sale(1_000_000), bids, little_work) == :good(1_000_000, 1_010_000)
}

test "a large order is filled if that takes several whole offers together" {
  markets = [
    offering([offer(422_617, 10.23), whole(428_187, 10.5)], fee: 25),
    offering([offer(8685, 10.47), whole(193_002, 10.01)]),
  ]
  expect totals(quantity(918_000), markets) == :good(918_000, 9_464_315.05)

  wholes = [whole(400_001, 10), whole(300_000, 10.01), whole(300_000, 10.02), whole(300_000, 10.03)]
  expect totals(quantity(900_000), [offering(wholes)]) == :good(900_000, 9_018_000)
}

test "a large purchase takes several large lots together, if that avoids dear shares" {
  shares = offering([offer(30_000, 10), offer(100_000, 20)])
  lots = offering([offer(100_000, 10.01)], lot: 100_000)
  markets = [shares, shares, lots, lots]
  expect totals(quantity(210_000), markets) == :good(210_000, 2_102_000)
  expect totals(quantity(260_000), markets) == :good(260_000, 2_602_000)
  expect totals(budget(2_102_000), markets) == :good(210_000, 2_102_000)
}

test "a large purchase doesn't take a dear whole offer just to fill its last shares" {
  markets = [
    offering([offer(140_000, 10), whole(80_100, 20)]),
    offering([offer(50_000, 10), whole(200_000, 20)], fee: 1, lot: 100),
    offering([offer(30_000, 10), offer(140_000, 20)], lot: 100),
  ]
  basket = search(quantity(460_050), markets).basket
  expect (basket.shares, basket.outlay) == (460_050, 7_001_501)
  expect basket.portions.map(portion => portion.fills.map(fill => fill.shares))
    == [[139_950, 0], [50_000, 200_000], [30_000, 40_100]]
  expect totals(quantity(460_100), markets) == :good(460_100, 7_002_001)
}

test "a large sale doesn't overshoot its target with whole bids where smaller ones would do" {
  wholes = List.filled(20, whole(5_000_001, 10)) + List.filled(20, whole(100_000, 8))
  expect totals(sale(100_000_000, target: 2_400_000), [offering(wholes)], little_work)
    == :good(300_000, 2_400_000)
}

test "a large sale stops at its target, and not before" {
  markets = [offering([offer(400_000, 3), offer(900_000, 2)], fee: 5)]
  expect totals(sale(1_000_000, target: 1_999_995), markets, little_work)
    == :good(800_000, 1_999_995)
  expect totals(sale(1_000_000, target: 1_999_995.0001), markets, little_work)
    == :good(800_001, 1_999_997)
  expect totals(sale(1_000_000, target: 9_000_000), markets, little_work)
    == :good(1_000_000, 2_399_995)
}

test "a large order doesn't pay a fee that outweighs the saving" {
  markets = [offering([offer(50_000, 0.99)], fee: 1000), offering([offer(9_000_000, 1)])]
  expect totals(quantity(1_000_000), markets, little_work) == :good(1_000_000, 1_000_000)
  expect totals(budget(1_000_000), markets, little_work) == :good(1_000_000, 1_000_000)
}

test "a large order avoids a fee among three markets too" {
  // No other market could fill it alone.
  half = offering([offer(600_000, 1)])
  few = offering([offer(50_000, 0.99)], fee: 1000)
  expect totals(quantity(1_000_000), [few, half, half], little_work) == :good(1_000_000, 1_000_000)

  // Leaving out either market with a fee would only move the order to the other.
  plenty = offering([offer(9_000_000, 0.99)], fee: 20_000)
  free = offering([offer(9_000_000, 1)])
  expect totals(quantity(1_000_000), [plenty, plenty, free], little_work)
    == :good(1_000_000, 1_000_000)
}

test "a large sale passes over a high bid that doesn't cover its fee" {
  markets = [offering([offer(50_000, 2)], fee: 100_000), offering([offer(9_000_000, 1)])]
  expect totals(sale(1_000_000), markets, little_work) == :good(1_000_000, 1_000_000)
  expect totals(sale(1_000_000, target: 700_000), markets, little_work) == :good(700_000, 700_000)
  expect totals(sale(1_000_000), [offering([offer(9_000_000, 1)], fee: 1_000_000)], little_work)
    == :good(0, 0)
}

test "a large budget pays the commission too" {
  markets = [offering([offer(9_000_000, 1)], fee: 1)]
  expect totals(with_commission(budget(1_000_000), 4.95), markets, little_work)
    == :good(999_994, 999_999.95)
}

test "a large sale raises its target after the commission, or sells nothing if that takes it all" {
  markets = [offering([offer(9_000_000, 1)], fee: 1)]
  expect totals(with_commission(sale(1_000_000, target: 700_000), 4.95), markets, little_work)
    == :good(700_006, 700_000.05)

  order = sale(1_000_000, target: each(none, 1))
  expect totals(with_commission(order, 999_998.9999), markets, little_work)
    == :good(1_000_000, 0.0001)
  expect totals(with_commission(order, each(999_999, 1_000_000)), markets, little_work)
    == :good(0, 0)
}

// Highest first brings in 799,962. Giving up 2 of its shares for one more lot brings in 800,010.
test "a large sale is still found if only refining it covers the commission" {
  markets = [offering([offer(600_012, 1)]), offering([offer(9_000_000, 0.5)], lot: 100)]
  expect totals(with_commission(sale(1_000_010), 800_000), markets, little_work)
    == :good(1_000_010, 10)
}

test "a large order gives up its dearest shares to make room for one more lot" {
  markets = [
    offering([offer(400_000, 1), offer(400_000, 2)]),
    offering([offer(600_000, 3)], lot: 100),
  ]
  expect totals(quantity(1_000_010), markets, little_work) == :good(1_000_010, 1_800_120)
}

test "a large order is filled to the last share" {
  markets = [offering([offer(137, 1)]), offering([offer(9_000_000, 2)], lot: 100)]
  expect totals(quantity(1_000_010), markets, little_work) == :good(1_000_010, 1_999_910)
}

// Cheapest first falls 10 shares short. Taking all of the dear market first fits, and costs
// 2,599,620.
test "a large order doesn't take a much dearer split just because it fits" {
  markets = [offering([offer(800_000, 2)]), offering([offer(600_000, 3)], lot: 100)]
  expect totals(quantity(1_000_010), markets, little_work) == :good(1_000_010, 2_200_120)
}

test "the largest purchase doesn't overflow" {
  markets = List.filled(16, offering(List.filled(2, offer(100_000_000, 2_000_000)), fee: 1_000_000))
  expect totals(quantity(100_000_000), markets, little_work)
    == :good(100_000_000, 200_000_001_000_000)
  expect totals(budget(1_000_000_000_000), markets, little_work) == :good(499_999, 999_999_000_000)

  pennies = List.filled(16, offering(List.filled(2, offer(100_000_000, 0.0001))))
  expect totals(budget(1_000_000_000_000), pennies, little_work) == :good(3_200_000_000, 320_000)
}

test "the largest sale doesn't overflow" {
  markets = [offering([offer(100_000_000, 2_000_000)], fee: 1_000_000)]
  expect totals(sale(100_000_000), markets, little_work) == :good(100_000_000, 199_999_999_000_000)
  expect totals(sale(100_000_000, target: 1_000_000_000_000), markets, little_work)
    == :good(500_001, 1_000_001_000_000)

  order = with_commission(sale(100_000_000, target: 1_000_000_000_000), 1_000_000)
  expect totals(order, markets, little_work) == :good(500_001, 1_000_000_000_000)

  pennies = [offering([offer(100_000_000, 0.0001)])]
  expect totals(sale(100_000_000, target: 1_000_000_000_000), pennies, little_work)
    == :good(100_000_000, 10_000)
}
