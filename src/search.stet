// Chooses which offers or bids an order takes. `Order.is_as_good` says which split is the best.
import ./basket { Basket }
import ./combinations { combine_blocks, combine_wholes, few_blocks }
import ./knapsack { Knapsack, most_shares }
import ./market { Book }
import ./open_offers { open_offers }
import ./order { Order }
import ./sweep { improved_sweep, sweep }

// A table of this much work takes about a third of a millisecond.
const max_quick_work = 320_000

// `is_best` is false if the order was too large to compare every split.
pub data Found { basket: Basket, is_best: Bool }

pub fn search(order: Order, markets: [Book], max_work: Int = knapsack.max_work) -> Found {
  claim result.basket.is_for(order, markets) and result.basket.covers_fees()
  claim result.basket.covers_commission()
  claim if result.is_best { result.basket.is_best() }

  empty = Basket(order, markets)
  everything = Knapsack(empty, full_reach(empty))
  if everything.work() <= max_work {
    return Found { basket: everything.fill(empty), is_best: true }
  }

  Found { basket: best_plan(empty, max_work), is_best: false }
}

// Returns the best of three quick plans, for an order that's too large to search exactly. Refining
// a plan never makes it worse, so the result keeps every bound that one of them does.
fn best_plan(take empty: Basket, max_work: Int) -> Basket {
  proved require empty.is_empty()
  claim result.is_for(old empty.order, old empty.markets) and result.covers_fees()
  claim result.covers_commission()

  // This plan keeps README.md's promise that a sale is no worse than taking the highest bids first.
  by_price = open_offers(empty)
  plain = refine(sweep(empty, by_price), max_work / 2)

  // This one adds no bound, but is often better. Both are refined before they're compared, since a
  // sweep that falls a few shares short can lose to a dear one that fits, and be the better start.
  improved = refine(improved_sweep(empty, by_price), max_work / 2)
  var best = if improved.is_better_than(plain) { improved } else { plain }

  // Combining blocks has the tighter bounds, but it's only for a purchase, and needs few of them.
  combined = if not empty.order.is_sale() and few_blocks(empty, by_price) is some(blocks) {
    // This keeps the bounds on a purchase's shares and cost among at most eight blocks. Every whole
    // offer is a block, so it keeps the bound for at most eight whole offers too.
    combine_blocks(empty, by_price, blocks)
  } else {
    // This keeps both bounds on a sale, and the one on a purchase's shares among at most eight
    // whole offers. It has none on a purchase's cost.
    combine_wholes(empty, by_price)
  }

  if combined.is_better_than(best) { best = refine(combined, max_work / 2) }

  // A sale may not cover its commission. That's told last, since a sweep that doesn't can be
  // refined into one that does.
  if empty.is_better_than(best) { empty } else { best }
}

// Returns a number of shares that the best split doesn't exceed. So a small target is searched
// exactly, however many shares the investor holds.
fn full_reach(empty: Basket) -> Size {
  if empty.order.target() is not none {
    rough = sweep(empty, open_offers(empty))
    if rough.reaches_target() { return rough.shares }
  }

  most_shares(empty)
}

// Whether `search` would take only a fraction of a millisecond, as it does for most orders.
pub fn is_quick(order: Order, markets: [Book]) -> Bool {
  empty = Basket(order, markets)
  Knapsack(empty, full_reach(empty)).work() <= max_quick_work
}

// Returns the basket without its worst-priced shares, up to `allowance` of them on each market.
fn without_worst(take basket: Basket, allowance: Size) -> Basket {
  var kept = Basket(basket.order, basket.markets)
  var allowances = List.filled(basket.markets.size, allowance)
  for place in reverse open_offers(kept) {
    taken = basket.taken(place)
    step = if basket.offer(place).whole { taken } else { basket.markets[place.market].lot }
    if taken == 0 { continue }

    returned = min(taken, allowances[place.market] / step * step)
    allowances[place.market] -= returned
    kept.add_up_to(place, taken - returned)
  }

  kept
}

// Gives back as much of a rough basket as `max_work` allows, and chooses that part exactly. The
// same shares can be chosen again, so the result is never worse.
fn refine(take rough: Basket, max_work: Int) -> Basket {
  proved require rough.covers_fees()
  claim result.is_for(old rough.order, old rough.markets) and result.covers_fees()

  markets_used = rough.portions.count(portion => portion.shares > 0)
  var reach = most_shares(Basket(rough.order, rough.markets))
  while reach > 0 {
    // Half of the reach is left for shares that the rough basket didn't find.
    kept = without_worst(rough, reach / 2 / max(markets_used, 1))
    rest = Knapsack(kept, min(reach, most_shares(kept)))
    if rest.work() <= max_work { return rest.fill(kept) }
    reach /= 2
  }

  rough
}
