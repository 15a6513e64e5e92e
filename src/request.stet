// What an app sends, and the order that it asks for.
import json { Json }
import ./market { Fee, Name, Price, Shares, Side }
import ./order { Cash, Goal, Order }

pub type RequestId = Text where 1 <= it.size <= 64
pub type Kind is Json = preview

pub data Request is Json {
  type: Kind,
  id: RequestId,
  symbol: Name,
  side: Side = :buy,
  quantity: Shares?,
  budget: Cash?,

  // These are none if they're left out, and some(none) if they're null.
  target: Cash??,
  limit: Price??,
  commission: Fee??,
}

pub data Invalid is Json { id: RequestId?, message: Text }

// JavaScript writes a misread number as null, so the investor may have meant to set the member. A
// lost limit would trade at any price, and a lost target would sell everything.
fn Request.refuse_null<T: Copy>(self, name: Str, member: T??) -> T? fails Invalid {
  if member is some(none) {
    fail Invalid { id: @id, message: "{name} can't be null: leave it out for no {name}" }
  }

  member else none
}

// Of several faults, the app is told of the first that's found here.
pub fn Request.order(self) -> Order fails Invalid {
  limit = @refuse_null("limit", @limit)
  commission = @refuse_null("commission", @commission)
  if @side == :buy and @target is not none {
    fail Invalid { id: @id, message: "only a sale can have a target" }
  }

  if @side == :sell and @budget is not none {
    fail Invalid { id: @id, message: "a sale has a quantity, and no budget" }
  }

  target = @refuse_null("target", @target)
  goal: Goal = match (@side, @quantity, @budget) {
    (:buy, some(quantity), none) => :quantity(quantity)
    (:buy, none, some(budget)) => :budget(budget)
    (:buy, _, _) => fail Invalid { id: @id, message: "give either a quantity or a budget" }
    (:sell, some(quantity), _) => :sale(quantity, target)
    (:sell, none, _) => fail Invalid { id: @id, message: "a sale needs a quantity" }
  }

  Order { goal, limit, commission }
}

// The order has the request's own side, quantity, budget, target, limit and commission. It lacks
// one of the last three only if the request has no such member.
pub spec fn Request.asks_for(self, order: Order) -> Bool {
  keeps_limit = if order.limit is some(price) {
    @limit == some(some(price))
  } else {
    @limit is none
  }

  keeps_target = if order.goal is :sale(_, some(cash)) {
    @target == some(some(cash))
  } else {
    @target is none
  }

  keeps_commission = if order.commission is some(amount) {
    @commission == some(some(amount))
  } else {
    @commission is none
  }

  keeps_limit and keeps_target and keeps_commission and match order.goal {
    :quantity(quantity) => @side == :buy and @quantity == quantity and @budget is none
    :budget(budget) => @side == :buy and @budget == budget and @quantity is none
    :sale(quantity, _) => @side == :sell and @quantity == quantity and @budget is none
  }
}

pub spec fn Request.is_valid(self) -> Bool {
  @limit is not some(none) and @commission is not some(none) and match @side {
    :buy => (@quantity is none) != (@budget is none) and @target is none
    :sell => @quantity is not none and @budget is none and @target is not some(none)
  }
}
