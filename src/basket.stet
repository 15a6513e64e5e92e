// The shares that an order would trade. A basket can only be filled by `add_up_to`, which keeps
// every rule of the order and the markets. So a search may choose badly, but never illegally.
//
// A sale trades with bids just as a purchase does with offers, so here "offer" means either.
import ./market { Money, Offer, Book }
import ./order { Cash, Order }

// The shares that are taken from one offer, which is given by its position in the snapshot.
pub data Fill { offer: Size, price: Money, shares: Size }

// Whether the investor and the market would both make this trade.
pub spec fn is_allowed(fill: Fill, market: Book, order: Order) -> Bool {
  offer = market.offers.get(fill.offer) else return false
  fill.price == offer.price
    and fill.shares <= offer.shares
    and fill.shares % market.lot == 0
    and (not offer.whole or fill.shares == 0 or fill.shares == offer.shares)
    and (fill.shares == 0 or order.is_within_limit(fill.price))
}

// What's traded on one market. It has a fill for every offer, even if that's of no shares.
pub type Portion {
  pub readonly fills: List<Fill>,
  pub readonly shares: Size = 0,
  pub readonly fee: Money = 0,
  pub readonly subtotal: Money = 0,
}
  claim every at, fill in @fills { fill.offer == at }
  claim @shares == @fills.sum(fill => fill.shares)
  claim @subtotal.units == @fills.sum(fill => fill.price.units * fill.shares)

fn Portion.new(market: Book) -> Portion {
  offers = market.offers
  Portion {
    fills: List.filled_by(offers.size, at => Fill {
      offer: at,
      price: offers[at].price,
      shares: 0,
    }),
  }
}

fn Portion.add(edit self, offer: Size, shares: Size, fee: Money) {
  @fills[offer].shares += shares
  @shares += shares
  @subtotal += @fills[offer].price * shares
  @fee = fee
}

// What a sale brings in on this market.
pub fn Portion.proceeds(self) -> Money { @subtotal - @fee }

pub spec fn is_allowed_portion(portion: Portion, market: Book, order: Order) -> Bool {
  portion.fills.size == market.offers.size
    and portion.fee == (if portion.shares > 0 { market.fee } else { 0 })
    and every fill in portion.fills { is_allowed(fill, market, order) }
}

pub type Basket {
  pub readonly order: Order,
  pub readonly markets: [Book],
  pub readonly portions: List<Portion>,  // one for each market
  pub readonly shares: Size = 0,
  pub readonly outlay: Money = 0,  // a purchase's cost, or minus a sale's proceeds
}
  claim @portions.size == @markets.size
    and every at, portion in @portions { is_allowed_portion(portion, @markets[at], @order) }
  claim @shares == @portions.sum(portion => portion.shares)
  claim @outlay.units
    == @portions.sum(portion => @order.outlay_for(portion.subtotal.units) + portion.fee.units)
      + @order.commission_on(@shares)
  claim match @order.goal {
    :quantity(quantity) | :sale(quantity, _) => @shares <= quantity
    :budget(budget) => @outlay <= budget
  }

pub fn Basket.new(order: Order, markets: [Book]) -> Basket {
  claim result.is_for(order, markets) and result.is_empty()

  Basket { order, markets, portions: markets.map(market => Portion(market)) }
}

pub spec fn Basket.is_for(self, order: Order, markets: [Book]) -> Bool {
  @order == order and @markets == markets
}

pub spec fn Basket.is_empty(self) -> Bool {
  @shares == 0 and @outlay == 0 and every portion in @portions {
    portion.shares == 0 and every fill in portion.fills { fill.shares == 0 }
  }
}

pub fn Basket.proceeds(self) -> Money { -@outlay }

pub fn Basket.reaches_target(self) -> Bool {
  @order.target() is some(target) and @proceeds() >= target
}

pub fn Basket.is_better_than(self, other: Basket) -> Bool {
  claim if other.order == @order { result == not other.is_as_good_as(self) }

  if not @order.is_sale() {
    return @shares > other.shares or (@shares == other.shares and @outlay < other.outlay)
  }

  if @reaches_target() and other.reaches_target() {
    (@shares, @outlay) < (other.shares, other.outlay)
  } else {
    (@outlay, @shares) < (other.outlay, other.shares)
  }
}

pub spec fn Basket.is_as_good_as(self, rival: Basket) -> Bool {
  @order.is_as_good(@shares, @outlay.units, rival.shares, rival.outlay.units)
}

// A basket can hold any legal split, so this says that none is better.
pub spec fn Basket.is_best(self) -> Bool {
  every rival: Basket {
    if rival.is_for(@order, @markets) { @is_as_good_as(rival) }
  }
}

// Where an offer is: its market's position in the basket, and its own in that market's snapshot.
pub data Place { market: Size, offer: Size }

pub fn Basket.offer(self, place: Place) -> Offer { @markets[place.market].offers[place.offer] }

pub fn Basket.taken(self, place: Place) -> Size {
  @portions[place.market].fills[place.offer].shares
}

// The fewest shares that can be traded with an offer.
pub fn Basket.step_at(self, place: Place) -> Size {
  offer = @offer(place)
  if offer.whole { offer.shares } else { @markets[place.market].lot }
}

// The fee that one more trade on this market would add.
pub fn Basket.fee_due(self, market: Size) -> Money {
  if @portions[market].shares == 0 { @markets[market].fee } else { 0 }
}

// The commission that one more trade would add.
pub fn Basket.commission_due(self) -> Money {
  if @shares == 0 { @order.commission else 0 } else { 0 }
}

// What's left of a budget to spend on the markets. That's nothing if the commission would use it
// up.
pub fn Basket.cash_left(self, budget: Cash) -> Money {
  max(budget - @outlay - @commission_due(), 0)
}

// Whether the basket would keep every rule with this many more shares of this offer.
pub spec fn Basket.can_add(self, place: Place, shares: Int) -> Bool {
  market = @markets.get(place.market) else return false
  offer = market.offers.get(place.offer) else return false
  portion = @portions[place.market]
  fee = if portion.shares == 0 { market.fee.units } else { 0 }
  commission = @order.commission_on(@shares + shares) - @order.commission_on(@shares)
  0 < shares <= offer.shares - portion.fills[place.offer].shares
    and shares % market.lot == 0
    and (not offer.whole or shares == offer.shares)
    and @order.is_within_limit(offer.price)
    and match @order.goal {
      :quantity(quantity) | :sale(quantity, _) => @shares + shares <= quantity
      :budget(budget) =>
        @outlay.units + fee + commission + offer.price.units * shares <= budget.units
    }
}

// Returns the most shares of this offer, up to `wanted`, that could be added.
pub fn Basket.room_for(self, place: Place, wanted: Size) -> Size {
  claim result <= wanted and (result == 0 or @can_add(place, result))
  claim every shares: Int {
    if shares <= wanted and @can_add(place, shares) { shares <= result }
  }

  offer = @offer(place)
  left_in_order = match @order.goal {
    :quantity(quantity) | :sale(quantity, _) => quantity - @shares
    :budget(budget) => (@cash_left(budget).units - @fee_due(place.market).units) / offer.price.units
  }

  most = min(min(wanted, left_in_order), offer.shares - @taken(place))
  if most <= 0 { return 0 }

  in_lots = most - most % @markets[place.market].lot
  if offer.whole and in_lots != offer.shares { return 0 }

  // Most of a large order's calls have returned by now, so the limit comes last.
  if @order.accepts(offer.price) { in_lots } else { 0 }
}

// It's inline because a large order's sweeps spend most of their time here.
pub inline fn Basket.add_up_to(edit self, place: Place, wanted: Size) {
  claim @is_for(old @order, old @markets)

  shares = @room_for(place, wanted)
  if shares == 0 { return }

  value = @offer(place).price * shares
  fees = @fee_due(place.market) + @commission_due()
  @outlay += fees + if @order.is_sale() { -value } else { value }
  @shares += shares
  @portions[place.market].add(place.offer, shares, @markets[place.market].fee)
}

// Every market that a sale uses brings in more than its fee.
pub spec fn Basket.covers_fees(self) -> Bool {
  not @order.is_sale()
    or every portion in @portions { portion.shares == 0 or portion.subtotal > portion.fee }
}

// A sale has something left after its commission, unless it sells nothing.
pub spec fn Basket.covers_commission(self) -> Bool {
  not @order.is_sale() or @shares == 0 or @outlay < 0
}

// Leaves out each market on which a sale brings in no more than the fee. That can only be told once
// the basket is filled, since several bids may cover a fee that none of them does alone.
pub fn Basket.drop_losses(edit self) {
  claim @is_for(old @order, old @markets) and @covers_fees() and @is_as_good_as(old self)

  if not @order.is_sale() { return }

  for at, market in @markets {
    invariant @outlay.units
      == @portions.sum(portion => @order.outlay_for(portion.subtotal.units) + portion.fee.units)
        + @order.commission_on(old @shares)

    if @portions[at].shares > 0 and @portions[at].proceeds() <= 0 {
      @shares -= @portions[at].shares
      @outlay += @portions[at].proceeds()
      @portions[at] = Portion(market)
    }
  }

  // With no market left, there's no commission to pay.
  if @shares == 0 { @outlay = 0 }
}
