// Chooses which offers or bids an order takes. `Order.is_as_good` says which split is the best.
import ./basket { Basket }
import ./blocks { block_sweep }
import ./knapsack { Knapsack, most_shares }
import ./market { Book }
import ./open_offers { open_offers }
import ./order { Order }
import ./sweep { combined_sweep, improved_sweep, sweep }

// `is_best` is false if the order was too large to compare every split.
pub data Found { basket: Basket, is_best: Bool }

pub fn search(order: Order, markets: [Book], max_work: Int = knapsack.max_work) -> Found {
  claim result.basket.is_for(order, markets) and result.basket.covers_fees()
  claim result.basket.covers_commission()
  claim if result.is_best { result.basket.is_best() }

  empty = Basket(order, markets)
  everything = Knapsack(empty, full_reach(empty))
  if everything.work() <= max_work {
    return Found { basket: everything.fill(empty), is_best: true }
  }

  // A sweep that falls a few shares short can lose to a dear one that happens to fit, and still be
  // the better start. So both are refined.
  plain = refine(sweep(empty, open_offers(empty)), max_work / 2)
  improved = refine(improved_sweep(empty), max_work / 2)
  var best = if improved.is_better_than(plain) { improved } else { plain }

  combined = block_sweep(empty) else combined_sweep(empty)
  if combined.is_better_than(best) { best = refine(combined, max_work / 2) }

  // A sale may not cover its commission. That's told last, since a sweep that doesn't can be
  // refined into one that does.
  if empty.is_better_than(best) { best = empty }

  Found { basket: best, is_best: false }
}

// Returns a number of shares that the best split doesn't exceed. So a small target is searched
// exactly, however many shares the investor holds.
fn full_reach(empty: Basket) -> Size {
  if empty.order.target() is not none {
    rough = sweep(empty, open_offers(empty))
    if rough.reaches_target() { return rough.shares }
  }

  most_shares(empty)
}

// Whether `search` would take only a fraction of a millisecond, as it does for most orders.
pub fn is_quick(order: Order, markets: [Book]) -> Bool {
  empty = Basket(order, markets)
  Knapsack(empty, full_reach(empty)).work() <= knapsack.max_work / 50
}

// Returns the basket without its worst-priced shares, up to `allowance` of them on each market.
fn without_worst(take basket: Basket, allowance: Size) -> Basket {
  var kept = Basket(basket.order, basket.markets)
  var allowances = List.filled(basket.markets.size, allowance)
  for place in reverse open_offers(kept) {
    taken = basket.taken(place)
    step = if basket.offer(place).whole { taken } else { basket.markets[place.market].lot }
    if taken == 0 { continue }

    returned = min(taken, allowances[place.market] / step * step)
    allowances[place.market] -= returned
    kept.add_up_to(place, taken - returned)
  }

  kept
}

// Gives back as much of a rough basket as `max_work` allows, and chooses that part exactly. The
// same shares can be chosen again, so the result is never worse.
fn refine(take rough: Basket, max_work: Int) -> Basket {
  proved require rough.covers_fees()
  claim result.is_for(old rough.order, old rough.markets) and result.covers_fees()

  markets_used = rough.portions.count(portion => portion.shares > 0)
  var reach = most_shares(Basket(rough.order, rough.markets))
  while reach > 0 {
    // Half of the reach is left for shares that the rough basket didn't find.
    kept = without_worst(rough, reach / 2 / max(markets_used, 1))
    rest = Knapsack(kept, min(reach, most_shares(kept)))
    if rest.work() <= max_work { return rest.fill(kept) }
    reach /= 2
  }

  rough
}
