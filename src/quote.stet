// A basket as the investor sees it. A purchase has a `cost` and each trade's `offer`, where a sale
// has `proceeds` and each trade's `bid`.
import json { Json }
import time { Timestamp }
import ./basket { Basket, Fill, Portion, is_allowed, is_allowed_portion }
import ./market { Book, Money, Name, are_different }
import ./order { Order }

// The shares that go to one offer or bid, which is given by its position in the snapshot.
pub data Trade is Json { offer: Size?, bid: Size?, price: Money, shares: Size }

// The part of an order that goes to one market.
pub data Leg is Json {
  market: Name,
  as_of: Timestamp,
  shares: Size,
  fee: Money,
  cost: Money?,      // with the fee
  proceeds: Money?,  // less the fee
  fills: List<Trade>,
}

pub data Quote is Json {
  shares: Size,
  cost: Money?,            // with fees
  proceeds: Money?,        // less fees
  fees: Money,             // the markets' fees and the commission
  commission: Money?,      // what's charged, and only for an order that has one
  average_price: Money?,   // after fees, and none if nothing is traded
  unfilled_shares: Size?,  // only for a quantity with no target
  unspent_budget: Money?,  // only for a budget
  shortfall: Money?,       // only for a target
  split: List<Leg>,
}

// Of two members, the first is there only for a purchase, and the second only for a sale.
spec fn fit_side(has_purchase_member: Bool, has_sale_member: Bool, order: Order) -> Bool {
  is_sale = order.goal is :sale(_, _)
  has_sale_member == is_sale and has_purchase_member != is_sale
}

spec fn Trade.fill(self) -> Fill {
  Fill { offer: @offer else @bid else 0, price: @price, shares: @shares }
}

// A purchase's cost, or minus a sale's proceeds.
spec fn Leg.outlay(self) -> Int { (@cost else 0).units - (@proceeds else 0).units }
pub spec fn Quote.outlay(self) -> Int { (@cost else 0).units - (@proceeds else 0).units }

// The leg trades something, with no offer or bid twice, makes only allowed trades, and adds up. A
// sale's leg brings in more than its fee.
pub spec fn is_true_leg(leg: Leg, market: Book, order: Order) -> Bool {
  value = leg.fills.sum(trade => trade.price.units * trade.shares)
  leg.market == market.market
    and leg.as_of == market.as_of
    and leg.fee == market.fee
    and leg.shares > 0
    and leg.shares == leg.fills.sum(trade => trade.shares)
    and fit_side(leg.cost is not none, leg.proceeds is not none, order)
    and (leg.cost is not some(cost) or cost.units == value + leg.fee.units)
    and (leg.proceeds is not some(proceeds) or 0 < proceeds.units == value - leg.fee.units)
    and (every trade in leg.fills {
      fit_side(trade.offer is not none, trade.bid is not none, order)
        and is_allowed(trade.fill(), market, order)
    })
    and every i in 0..leg.fills.size {
      every j in 0..i { leg.fills[j].fill().offer < leg.fills[i].fill().offer }
    }
}

// The order's commission is charged if anything is traded, and it's shown only if there is one.
pub spec fn has_true_commission(quote: Quote, order: Order) -> Bool {
  commission = order.commission else return quote.commission is none
  quote.commission is some(shown) and shown == if quote.shares > 0 { commission } else { 0 }
}

// The totals are those of the legs, with the commission once, and no market has two legs.
pub spec fn adds_up(quote: Quote) -> Bool {
  commission = (quote.commission else 0).units
  quote.shares == quote.split.sum(leg => leg.shares)
    and quote.outlay() == quote.split.sum(leg => leg.outlay()) + commission
    and quote.fees.units == quote.split.sum(leg => leg.fee.units) + commission
    and every i in 0..quote.split.size {
      every j in 0..i { quote.split[j].market != quote.split[i].market }
    }
}

// What's filled and what's left make up the order, and what's left is never negative. Only a target
// may be exceeded.
pub spec fn accounts_for(quote: Quote, order: Order) -> Bool {
  match order.goal {
    :quantity(quantity) | :sale(quantity, none) => quote.unspent_budget is none
      and quote.shortfall is none
      and quote.unfilled_shares is some(left)
      and quote.shares + left == quantity
    :budget(budget) => quote.unfilled_shares is none
      and quote.shortfall is none
      and quote.cost is some(cost)
      and cost <= budget
      and quote.unspent_budget is some(left)
      and cost.units + left.units == budget.units
    :sale(quantity, some(target)) => quote.unfilled_shares is none
      and quote.unspent_budget is none
      and quote.shares <= quantity
      and quote.proceeds is some(proceeds)
      and quote.shortfall is some(left)
      and left.units == max(target.units - proceeds.units, 0)
  }
}

// The average is rounded by less than its last digit, up for a purchase and down for a sale, so it
// never looks better than it is.
pub spec fn has_true_average(quote: Quote) -> Bool {
  average = quote.average_price else return quote.shares == 0
  if quote.proceeds is some(proceeds) {
    average.units * quote.shares <= proceeds.units < (average.units + 1) * quote.shares
  } else {
    (average.units - 1) * quote.shares < quote.outlay() <= average.units * quote.shares
  }
}

pub spec fn is_true_quote(quote: Quote, order: Order, markets: [Book]) -> Bool {
  fit_side(quote.cost is not none, quote.proceeds is not none, order)
    and has_true_commission(quote, order)
    and adds_up(quote)
    and (quote.proceeds is not some(proceeds) or quote.shares == 0 or proceeds > 0)
    and accounts_for(quote, order)
    and has_true_average(quote)
    and every leg in quote.split {
      any market in markets { is_true_leg(leg, market, order) }
    }
}

// A basket can hold any legal split, so this says that none is better.
pub spec fn is_best_quote(quote: Quote, order: Order, markets: [Book]) -> Bool {
  every rival: Basket {
    if rival.is_for(order, markets) {
      order.is_as_good(quote.shares, quote.outlay(), rival.shares, rival.outlay.units)
    }
  }
}

// A seller is never shown shares going for nothing. If the sale is called the best, they're never
// told to sell more than they have to, or that they're short when they needn't be.
pub proof fn sale_does_no_harm(quote: Quote, order: Order, markets: [Book]) {
  require order.is_sale(), is_true_quote(quote, order, markets)
  claim quote.proceeds is some(cash) and if quote.shares > 0 { cash > 0 } else { cash == 0 }
  claim every rival: Basket {
    if is_best_quote(quote, order, markets) and rival.is_for(order, markets) {
      if rival.reaches_target() {
        quote.shortfall == 0 and quote.shares <= rival.shares
      } else {
        quote.proceeds is some(cash) and cash >= rival.proceeds()
      }
    }
  }
}

// An investor pays nothing at all for an order that trades nothing. Otherwise, the brokerage gets
// just the commission that they sent, however many markets there are.
pub proof fn commission_does_no_harm(quote: Quote, order: Order, markets: [Book]) {
  require is_true_quote(quote, order, markets)
  claim if quote.split.is_empty() {
    quote.outlay() == 0 and quote.fees == 0
  } else {
    quote.outlay() - quote.split.sum(leg => leg.outlay()) == (order.commission else 0).units
  }
}

fn Trade.new(fill: Fill, is_sale: Bool) -> Trade {
  Trade {
    offer: if is_sale { none } else { fill.offer },
    bid: if is_sale { fill.offer } else { none },
    price: fill.price,
    shares: fill.shares,
  }
}

fn Leg.new(portion: Portion, market: Book, order: Order) -> Leg {
  claim if portion.shares > 0
      and is_allowed_portion(portion, market, order)
      and (not order.is_sale() or portion.subtotal > portion.fee) {
    is_true_leg(result, market, order)
  }

  is_sale = order.is_sale()
  Leg {
    market: market.market,
    as_of: market.as_of,
    shares: portion.shares,
    fee: portion.fee,
    cost: if is_sale { none } else { portion.subtotal + portion.fee },
    proceeds: if is_sale { portion.proceeds() } else { none },
    fills: portion.fills.filter(fill => fill.shares > 0).map(fill => Trade(fill, is_sale)),
  }
}

fn legs_of(basket: Basket) -> List<Leg> {
  proved require are_different(basket.markets) and basket.covers_fees()
  claim result.sum(leg => leg.shares) == basket.shares
  claim result.sum(leg => leg.outlay()) + basket.order.commission_on(basket.shares)
    == basket.outlay.units
  claim every leg in result {
    any market in basket.markets { is_true_leg(leg, market, basket.order) }
  }

  claim every i in 0..result.size {
    every j in 0..i { result[j].market != result[i].market }
  }

  Basket { order, markets, portions, .. } = basket
  var legs = List<Leg>()
  for at, portion in portions {
    invariant legs.sum(leg => leg.shares) == portions[..at].sum(done => done.shares)
    invariant legs.sum(leg => leg.outlay())
      == portions[..at].sum(done => order.outlay_for(done.subtotal.units) + done.fee.units)
    invariant every leg in legs {
      any done in 0..at { is_true_leg(leg, markets[done], order) }
    }

    invariant every i in 0..legs.size {
      every j in 0..i { legs[j].market != legs[i].market }
    }

    if portion.shares > 0 { legs.push(Leg(portion, markets[at], order)) }
  }

  legs
}

pub fn Quote.new(basket: Basket) -> Quote {
  proved require are_different(basket.markets)
    and basket.covers_fees()
    and basket.covers_commission()
  claim is_true_quote(result, basket.order, basket.markets)
  claim result.shares == basket.shares and result.outlay() == basket.outlay.units

  split = legs_of(basket)
  Basket { shares, outlay, order, .. } = basket
  proceeds = basket.proceeds()
  is_sale = order.is_sale()
  commission: Money? = order.commission.map(amount => if shares > 0 { amount } else { 0 })
  Quote {
    shares,
    cost: if is_sale { none } else { outlay },
    proceeds: if is_sale { proceeds } else { none },
    fees: split.sum(leg => leg.fee) + (commission else 0),
    commission,
    average_price: if shares == 0 {
      none
    } else {
      Money.units(if is_sale { proceeds.units / shares } else { outlay.units.ceil_div(shares) })
    },
    unfilled_shares: match order.goal {
      :quantity(quantity) | :sale(quantity, none) => quantity - shares
      :budget(_) | :sale(_, some(_)) => none
    },
    unspent_budget: if order.goal is :budget(budget) { budget - outlay } else { none },
    shortfall: if order.target() is some(target) { max(target - proceeds, 0) } else { none },
    split,
  }
}
