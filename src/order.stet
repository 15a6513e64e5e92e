// What an investor asks to buy.
import ./market { Money, Price, Shares }

pub type Budget = Money where 0 < it <= 1_000_000_000_000
pub type Goal = quantity(Shares) | budget(Budget)

pub data Order {
  goal: Goal,
  limit: Price? = none,  // the most to pay for any share, before fees
}

pub fn Order.accepts(self, price: Price) -> Bool { price <= (@limit else price) }
