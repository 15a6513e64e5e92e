// What an app sends, and the order that it asks for.
import json { Json }
import ./market { Fee, Name, Price, Shares, Side }
import ./order { Budget, Goal, Order }

pub type RequestId = Text where 1 <= it.size <= 64
pub type Kind is Json = preview

pub data Request is Json {
  type: Kind,
  id: RequestId,
  symbol: Name,
  side: Side = :buy,
  quantity: Shares?,
  budget: Budget?,

  // These are none if they're left out, and some(none) if they're null.
  target: Budget??,
  limit: Price??,
  commission: Fee??,
}

pub data Invalid is Json { id: RequestId?, message: Text }

pub fn Request.order(self) -> Order fails Invalid {
  // JavaScript writes a misread number as null, so the investor may have meant to set a limit.
  if @limit is some(none) {
    fail Invalid { id: @id, message: "limit can't be null: leave it out for no limit" }
  }

  if @commission is some(none) {
    fail Invalid { id: @id, message: "commission can't be null: leave it out for no commission" }
  }

  goal = match @side {
    :buy => @purchase_goal()
    :sell => @sale_goal()
  }

  Order { goal, limit: @limit else none, commission: @commission else none }
}

fn Request.purchase_goal(self) -> Goal fails Invalid {
  if @target is not none {
    fail Invalid { id: @id, message: "only a sale can have a target" }
  }

  match (@quantity, @budget) {
    (some(quantity), none) => :quantity(quantity)
    (none, some(budget)) => :budget(budget)
    else => fail Invalid { id: @id, message: "give either a quantity or a budget" }
  }
}

fn Request.sale_goal(self) -> Goal fails Invalid {
  if @budget is not none {
    fail Invalid { id: @id, message: "a sale has a quantity, and no budget" }
  }

  // A lost target would sell everything.
  if @target is some(none) {
    fail Invalid { id: @id, message: "target can't be null: leave it out for no target" }
  }

  quantity = @quantity else fail Invalid { id: @id, message: "a sale needs a quantity" }
  :sale(quantity, @target else none)
}

// The order has the request's own side, quantity, budget, target, limit and commission. It lacks
// one of the last three only if the request has no such member.
pub spec fn Request.asks_for(self, order: Order) -> Bool {
  keeps_limit = if order.limit is some(price) {
    @limit == some(some(price))
  } else {
    @limit is none
  }

  keeps_target = if order.goal is :sale(_, some(cash)) {
    @target == some(some(cash))
  } else {
    @target is none
  }

  keeps_commission = if order.commission is some(amount) {
    @commission == some(some(amount))
  } else {
    @commission is none
  }

  keeps_limit and keeps_target and keeps_commission and match order.goal {
    :quantity(quantity) => @side == :buy and @quantity == quantity and @budget is none
    :budget(budget) => @side == :buy and @budget == budget and @quantity is none
    :sale(quantity, _) => @side == :sell and @quantity == quantity and @budget is none
  }
}

pub spec fn Request.is_valid(self) -> Bool {
  @limit is not some(none) and @commission is not some(none) and match @side {
    :buy => (@quantity is none) != (@budget is none) and @target is none
    :sell => @quantity is not none and @budget is none and @target is not some(none)
  }
}
