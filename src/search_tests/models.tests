// Slow, plain models that the search is compared with. They share no code with it.
import ../market { Book, Money, Offer }
import ../order { Order }

// A split's shares, and their cost or proceeds in Money's smallest unit.
type Split = (Int, Int)

// Every split that comes from choosing one from each list.
fn combine(left: [Split], right: [Split]) -> List<Split> {
  Set.of(left.flat_map(a => right.map(b => (a.0 + b.0, a.1 + b.1)))).keys()
}

// A fee adds to a buyer's cost, and comes out of a seller's proceeds. Trading nothing is free.
fn after_fee(splits: [Split], fee: Money, is_sale: Bool) -> List<Split> {
  change = if is_sale { -fee.units } else { fee.units }
  splits.map(((shares, cash)) => (shares, if shares > 0 { cash + change } else { 0 }))
}

// Lists all that could be traded on one market. A sale has to bring in more than the fee.
fn splits_on(market: Book, limit: Money?, is_sale: Bool) -> List<Split> {
  var splits: List<Split> = [(0, 0)]
  for Offer { price, shares: size, whole } in market.offers {
    if limit is some(edge) and (if is_sale { price < edge } else { price > edge }) { continue }
    options = List
      .filled_by(size / market.lot + 1, lots => lots * market.lot)
      .filter(shares => not whole or shares == 0 or shares == size)
    splits = combine(splits, options.map(shares => (shares, shares * price.units)))
  }

  after_fee(splits, market.fee, is_sale).filter(((shares, cash)) => shares == 0 or cash > 0)
}

// Lists every split, and returns the best one's shares and their cost or proceeds.
pub fn best_by_listing(order: Order, markets: [Book]) -> (Int, Money) {
  is_sale = order.goal is :sale(_, _)
  var splits: List<Split> = [(0, 0)]
  for market in markets {
    splits = combine(splits, splits_on(market, order.limit, is_sale))
  }

  allowed = after_fee(splits, order.commission else 0, is_sale)
    .filter(((shares, cash)) => match order.goal {
      :quantity(most) | :sale(most, _) => shares <= most
      :budget(budget) => cash <= budget.units
    })

  best = if order.goal is :sale(_, target) {
    enough = allowed.filter(((_, proceeds)) => target is some(wanted) and proceeds >= wanted.units)
    enough.min_by(((shares, proceeds)) => (shares, -proceeds))
      else allowed.min_by(((shares, proceeds)) => (-proceeds, shares))
  } else {
    allowed.min_by(((shares, cost)) => (-shares, cost))
  }

  (shares, cash) = best else panic("trading nothing is allowed")
  (shares, Money.units(cash))
}

// Returns the shares and the proceeds of taking the highest bids first. It finds the last bid's
// lots by halving, and shares no arithmetic with the sweep.
pub fn highest_first(order: Order, markets: [Book]) -> (Int, Money) {
  :sale(most, target) = order.goal else panic("this model is for sales")
  var bids = List<(Size, Offer)>()
  for at, market in markets { bids += market.offers.map(bid => (at, bid)) }

  var sold = List<(Size, Int, Money)>()
  for (at, bid) in bids.sorted_by(((_, bid)) => -bid.price.units) {
    if order.limit is some(limit) and bid.price < limit { continue }
    step = if bid.whole { bid.shares } else { markets[at].lot }
    if step % markets[at].lot != 0 { continue }

    var low = 0, high = min(bid.shares, most - sold.sum(each => each.1)) / step
    while low < high {
      middle = (low + high) / 2
      (_, proceeds) = worthwhile_totals(sold + [(at, middle * step, bid.price)], order, markets)
      if target is some(cash) and proceeds >= cash { high = middle } else { low = middle + 1 }
    }

    sold.push((at, high * step, bid.price))
  }

  worthwhile_totals(sold, order, markets)
}

// Each sale is a market's position, shares and a price. Markets that don't pay are left out, and
// all of them are if they don't pay for the commission.
fn worthwhile_totals(sold: [(Size, Int, Money)], order: Order, markets: [Book]) -> (Int, Money) {
  var shares = 0, proceeds: Money = 0
  for at, market in markets {
    here = sold.filter(each => each.0 == at)
    value = here.sum(((_, n, price)) => price * n)
    if value <= market.fee { continue }
    shares += here.sum(each => each.1)
    proceeds += value - market.fee
  }

  commission = order.commission else 0
  if proceeds > commission { (shares, proceeds - commission) } else { (0, 0) }
}
