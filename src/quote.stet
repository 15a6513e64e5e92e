// A basket as the investor sees it.
import json { Json }
import time { Timestamp }
import ./basket { Basket, Fill, Portion, is_allowed, is_allowed_portion }
import ./market { Money, Name, Book }
import ./order { Order }

// The part of an order that goes to one market.
pub data Leg is Json {
  market: Name,
  as_of: Timestamp,
  shares: Size,
  fee: Money,
  cost: Money,  // with the fee
  fills: List<Fill>,
}

pub data Quote is Json {
  shares: Size,
  cost: Money,  // with fees
  fees: Money,
  average_price: Money?,   // with fees, and none if nothing is bought
  unfilled_shares: Size?,  // only for a quantity
  unspent_budget: Money?,  // only for a budget
  split: List<Leg>,
}

// The leg buys something, takes from no offer twice, makes only allowed trades, and adds up.
pub spec fn is_true_leg(leg: Leg, market: Book, order: Order) -> Bool {
  leg.market == market.market
    and leg.as_of == market.as_of
    and leg.fee == market.fee
    and leg.shares > 0
    and leg.shares == leg.fills.sum(fill => fill.shares)
    and leg.cost.units == leg.fee.units + leg.fills.sum(fill => fill.price.units * fill.shares)
    and (every fill in leg.fills { is_allowed(fill, market, order) })
    and every i in 0..leg.fills.size {
      every j in 0..i { leg.fills[j].offer < leg.fills[i].offer }
    }
}

// The totals are those of the legs, and no market has two legs.
pub spec fn adds_up(quote: Quote) -> Bool {
  quote.shares == quote.split.sum(leg => leg.shares)
    and quote.cost.units == quote.split.sum(leg => leg.cost.units)
    and quote.fees.units == quote.split.sum(leg => leg.fee.units)
    and every i in 0..quote.split.size {
      every j in 0..i { quote.split[j].market != quote.split[i].market }
    }
}

// What's filled and what's left make up the order, and what's left is never negative.
pub spec fn accounts_for(quote: Quote, order: Order) -> Bool {
  match order.goal {
    :quantity(quantity) => quote.unspent_budget is none
      and quote.unfilled_shares is some(left)
      and quote.shares + left == quantity
    :budget(budget) => quote.unfilled_shares is none
      and quote.cost <= budget
      and quote.unspent_budget is some(left)
      and quote.cost.units + left.units == budget.units
    :sale(_, _) => false
  }
}

// The average is rounded up, by less than its last digit, so it never looks better than it is.
pub spec fn has_true_average(quote: Quote) -> Bool {
  average = quote.average_price else return quote.shares == 0
  (average.units - 1) * quote.shares < quote.cost.units <= average.units * quote.shares
}

pub spec fn is_true_quote(quote: Quote, order: Order, markets: [Book]) -> Bool {
  adds_up(quote)
    and accounts_for(quote, order)
    and has_true_average(quote)
    and every leg in quote.split {
      any market in markets { is_true_leg(leg, market, order) }
    }
}

// A basket can hold any legal split, so this says that none has more shares, or as many for less.
pub spec fn is_best_quote(quote: Quote, order: Order, markets: [Book]) -> Bool {
  every rival: Basket {
    if rival.is_for(order, markets) {
      rival.shares < quote.shares or (rival.shares == quote.shares and rival.cost >= quote.cost)
    }
  }
}

pub spec fn are_different(markets: [Book]) -> Bool {
  every i in 0..markets.size {
    every j in 0..i { markets[j].market != markets[i].market }
  }
}

fn Leg.new(portion: Portion, market: Book) -> Leg {
  claim every order: Order {
    if portion.shares > 0 and is_allowed_portion(portion, market, order) {
      is_true_leg(result, market, order)
    }
  }

  Leg {
    market: market.market,
    as_of: market.as_of,
    shares: portion.shares,
    fee: portion.fee,
    cost: portion.subtotal + portion.fee,
    fills: portion.fills.filter(fill => fill.shares > 0),
  }
}

fn legs_of(basket: Basket) -> List<Leg> {
  proved require are_different(basket.markets)
  claim result.sum(leg => leg.shares) == basket.shares
  claim result.sum(leg => leg.cost.units) == basket.cost.units
  claim every leg in result {
    any market in basket.markets { is_true_leg(leg, market, basket.order) }
  }

  claim every i in 0..result.size {
    every j in 0..i { result[j].market != result[i].market }
  }

  Basket { order, markets, portions, .. } = basket
  var legs = List<Leg>()
  for at, portion in portions {
    invariant legs.sum(leg => leg.shares) == portions[..at].sum(done => done.shares)
    invariant legs.sum(leg => leg.cost.units)
      == portions[..at].sum(done => done.subtotal.units + done.fee.units)
    invariant every leg in legs {
      any done in 0..at { is_true_leg(leg, markets[done], order) }
    }

    invariant every i in 0..legs.size {
      every j in 0..i { legs[j].market != legs[i].market }
    }

    if portion.shares > 0 { legs.push(Leg(portion, markets[at])) }
  }

  legs
}

pub fn Quote.new(basket: Basket) -> Quote {
  proved require are_different(basket.markets)
  claim is_true_quote(result, basket.order, basket.markets)
  claim result.shares == basket.shares and result.cost == basket.cost

  split = legs_of(basket)
  Basket { shares, cost, order, .. } = basket
  Quote {
    shares,
    cost,
    fees: split.sum(leg => leg.fee),
    average_price: if shares > 0 { Money.units(cost.units.ceil_div(shares)) } else { none },
    unfilled_shares: if order.goal is :quantity(quantity) { quantity - shares } else { none },
    unspent_budget: if order.goal is :budget(budget) { budget - cost } else { none },
    split,
  }
}
