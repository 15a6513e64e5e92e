// What an investor asks to buy or sell.
//
// A buyer pays a cost, and a seller gets proceeds. Code that serves both counts the outlay, which
// is the cost, or minus the proceeds.
import ./market { Fee, Money, Price, Shares }

// A purchase's budget, or a sale's target.
pub type Cash = Money where 0 < it <= 1_000_000_000_000

// A purchase has a quantity or a budget. A sale has a quantity, and may have cash to raise.
pub type Goal = quantity(Shares) | budget(Cash) | sale(quantity: Shares, target: Cash?)

pub data Order {
  goal: Goal,
  limit: Price? = none,     // the most to pay for any share, or the least to accept, before fees
  commission: Fee? = none,  // the brokerage's own fee, which belongs to no market
}

pub fn Order.is_sale(self) -> Bool { @goal is :sale(_, _) }

pub fn Order.target(self) -> Cash? {
  if @goal is :sale(_, target) { target } else { none }
}

pub fn Order.accepts(self, price: Price) -> Bool {
  limit = @limit else return true
  if @is_sale() { price >= limit } else { price <= limit }
}

// The rule is written out again, so that a slip in `accepts` breaks a claim.
pub spec fn Order.is_within_limit(self, price: Money) -> Bool {
  limit = @limit else return true
  match @goal {
    :quantity(_) | :budget(_) => price <= limit
    :sale(_, _) => price >= limit
  }
}

// The commission that's paid for trading this many shares, in Money's smallest unit. Only claims
// use this, so that a slip in `Basket.commission_due` breaks one.
pub spec fn Order.commission_on(self, shares: Int) -> Int {
  if shares > 0 and @commission is some(commission) { commission.units } else { 0 }
}

// The outlay for shares of this value, before fees, in Money's smallest unit.
pub spec fn Order.outlay_for(self, value: Int) -> Int {
  if @goal is :sale(_, _) { -value } else { value }
}

// Whether a split of this many shares for this outlay, with fees, is at least as good as its rival.
pub spec fn Order.is_as_good(
  self,
  shares: Int,
  outlay: Int,
  rival_shares: Int,
  rival_outlay: Int,
) -> Bool {
  :sale(_, target) =
    @goal else return shares > rival_shares or (shares == rival_shares and outlay <= rival_outlay)

  proceeds = -outlay
  rival_proceeds = -rival_outlay
  if target is some(cash) and max(proceeds, rival_proceeds) >= cash.units {
    proceeds >= cash.units
      and (rival_proceeds < cash.units
        or shares < rival_shares
        or (shares == rival_shares and proceeds >= rival_proceeds))
  } else {
    proceeds > rival_proceeds or (proceeds == rival_proceeds and shares <= rival_shares)
  }
}
