// The app's side of the protocol. Each datagram is an order, and is answered with a quote.
import cores
import json { Json }
import semaphore { Semaphore }
import shared_state
import tasks
import ./board { Board, SharedBoard, View }
import ./market { Fee, Name, Price, Shares, Side }
import ./order { Budget, Goal, Order }
import ./quote { Quote, is_best_quote, is_true_quote }
import ./search { is_quick, search }

// The app may have given up on an order that waited longer. A search that has begun is finished,
// since under overload every order's turn comes at the last moment.
const max_wait = 1s

// Large orders wait here for a thread, and not in `cores.compute`, whose work can't read the board
// when its turn comes.
pub shared port Turns = Semaphore

pub fn turns() -> Semaphore { Semaphore.new(cores.count()) }

// A sender's address can be forged, so a long reply to a short request could be used to flood
// someone else. An app earns a longer reply by padding its request with spaces.
const max_amplification = 3

// Any JSON can say that it's a request, and then be told what's wrong with it. The last value of a
// repeated member counts.
const any_json = json.Options { allow_duplicates: true, keep_deeper_raw: true }

type RequestId = Text where 1 <= it.size <= 64
type Kind is Json = preview

data Request is Json {
  type: Kind,
  id: RequestId,
  symbol: Name,
  side: Side = :buy,
  quantity: Shares?,
  budget: Budget?,

  // These are none if they're left out, and some(none) if they're null.
  target: Budget??,
  limit: Price??,
  commission: Fee??,
}

data Preview is Json { id: RequestId, quote: Quote, is_best: Bool, stale: List<Name> }
data Invalid is Json { id: RequestId?, message: Text }
data Busy is Json { id: RequestId }
data TooShort is Json { id: RequestId?, pad_to: Size }

type Reply = ok(Preview) | invalid(Invalid) | busy(Busy) | too_short(TooShort)
Reply is Json { tag = :member("status") }

fn Request.order(self) -> Order fails Invalid {
  // JavaScript writes a misread number as null, so the investor may have meant to set a limit.
  if @limit is some(none) {
    fail Invalid { id: @id, message: "limit can't be null: leave it out for no limit" }
  }

  if @commission is some(none) {
    fail Invalid { id: @id, message: "commission can't be null: leave it out for no commission" }
  }

  goal = match @side {
    :buy => @purchase_goal()
    :sell => @sale_goal()
  }

  Order { goal, limit: @limit else none, commission: @commission else none }
}

fn Request.purchase_goal(self) -> Goal fails Invalid {
  if @target is not none {
    fail Invalid { id: @id, message: "only a sale can have a target" }
  }

  match (@quantity, @budget) {
    (some(quantity), none) => :quantity(quantity)
    (none, some(budget)) => :budget(budget)
    else => fail Invalid { id: @id, message: "give either a quantity or a budget" }
  }
}

fn Request.sale_goal(self) -> Goal fails Invalid {
  if @budget is not none {
    fail Invalid { id: @id, message: "a sale has a quantity, and no budget" }
  }

  // A lost target would sell everything.
  if @target is some(none) {
    fail Invalid { id: @id, message: "target can't be null: leave it out for no target" }
  }

  quantity = @quantity else fail Invalid { id: @id, message: "a sale needs a quantity" }
  :sale(quantity, @target else none)
}

// The order has the request's own side, quantity, budget, target, limit and commission. It lacks
// one of the last three only if the request has no such member.
spec fn Request.asks_for(self, order: Order) -> Bool {
  keeps_limit = if order.limit is some(price) {
    @limit == some(some(price))
  } else {
    @limit is none
  }

  keeps_target = if order.goal is :sale(_, some(cash)) {
    @target == some(some(cash))
  } else {
    @target is none
  }

  keeps_commission = if order.commission is some(amount) {
    @commission == some(some(amount))
  } else {
    @commission is none
  }

  keeps_limit and keeps_target and keeps_commission and match order.goal {
    :quantity(quantity) => @side == :buy and @quantity == quantity and @budget is none
    :budget(budget) => @side == :buy and @budget == budget and @quantity is none
    :sale(quantity, _) => @side == :sell and @quantity == quantity and @budget is none
  }
}

spec fn Request.is_valid(self) -> Bool {
  @limit is not some(none) and @commission is not some(none) and match @side {
    :buy => (@quantity is none) != (@budget is none) and @target is none
    :sell => @quantity is not none and @budget is none and @target is not some(none)
  }
}

spec fn Preview.is_true(self, order: Order, view: View) -> Bool {
  is_true_quote(@quote, order, view.fresh)
    and @stale == view.stale
    and (not @is_best or is_best_quote(@quote, order, view.fresh))
}

fn Preview.new(id: RequestId, order: Order, view: View) -> Preview {
  claim result.id == id and result.is_true(order, view)

  found = search(order, view.fresh)
  Preview { id, quote: Quote(found.basket), is_best: found.is_best, stale: view.stale }
}

// Returns none for a large order.
fn Request.quick_preview(self, order: Order) -> Preview? {
  claim if result is some(preview) {
    preview.id == @id
      and any Board.view(_, symbol, side, now) returned view {
        symbol == @symbol
          and side == @side
          and Clock.now returned now
          and preview.is_true(order, view)
      }
  }

  claim if result is none { is_quick returned false } else { is_quick returned true }

  view = shared_state.read(SharedBoard, board => board.view(@symbol, @side, Clock.now()))
  if is_quick(order, view.fresh) { Preview(@id, order, view) } else { none }
}

// A long search runs on another thread, so that it holds up neither the feed nor small orders.
// Returns none if it's canceled.
fn Request.large_preview(self, order: Order) -> Preview? {
  claim if result is some(preview) {
    preview.id == @id
      and any Board.view(_, symbol, side, now) returned view {
        symbol == @symbol
          and side == @side
          and Clock.now returned now
          and preview.is_true(order, view)
      }
  }

  view = shared_state.read(SharedBoard, board => board.view(@symbol, @side, Clock.now()))
  preview = cores.compute(() => Preview(@id, order, view))
  prove if preview is some(made) { made.id == @id and made.is_true(order, view) }
  preview
}

fn Request.reply(self) -> Reply {
  // A quote is true to this request, and to the board as it stands when the clock is read.
  claim if result is :ok(preview) {
    preview.id == @id
      and any Board.view(_, symbol, side, now) returned view {
        symbol == @symbol
          and side == @side
          and Clock.now returned now
          and any order: Order { @asks_for(order) and preview.is_true(order, view) }
      }
  }

  // Every valid request gets a quote, unless it's a large one. That's quoted only in its turn.
  claim match result {
    :ok(preview) => is_quick returned true or Request.large_preview returned some(preview)
    :invalid(invalid) => invalid.id == @id and not @is_valid()
    :busy(busy) => busy.id == @id and is_quick returned false
    :too_short(_) => false
  }

  order = @order() catch invalid { return :invalid(invalid) }
  if @quick_preview(order) is some(preview) { return :ok(preview) }

  preview = semaphore.with_permit(
    Turns,
    max_wait,
    () => @large_preview(order),
  ) catch tasks.CancelReason(_) {
    none
  }

  :ok(preview else return :busy(Busy { id: @id }))
}

fn reply_to(datagram: [u8], id: RequestId?) -> Reply {
  // A valid request is answered just as it was sent, and anything else is refused.
  claim if json.decode_strict<Request>(datagram) returns request {
    Request.reply(request) returned result
  } else {
    result is :invalid(_)
  }

  // Strict, since a misspelled "limit" would otherwise mean that there's no limit.
  request = json.decode_strict<Request>(datagram) catch e {
    return :invalid(Invalid { id, message: e.public_message() })
  }

  request.reply()
}

// Returns none, for no reply, unless the datagram says that it's a request. No reply says so, or
// one forged datagram could set two servers answering each other forever.
pub fn answer(datagram: [u8]) -> Text? {
  claim if result is some(reply) { reply.size <= 3 * datagram.size }

  // What's sent is the reply to this datagram if that fits, and else the padding that it needs.
  claim if result is not none { reply_to returned _ }
  claim every reply_to(asked, id) returned reply {
    pad_to = json.encode(reply).size.ceil_div(3)
    asked == datagram
      and if datagram.size >= pad_to {
        result is some(text) and json.spells(text, reply)
      } else {
        result is not some(text) or json.spells(text, Reply.too_short(TooShort { id, pad_to }))
      }
  }

  message = json.parse_with(datagram, any_json) catch _ { return none }
  if message.at("type").as_text() != "preview" { return none }

  id = RequestId.of(message.at("id").as_text() else "")
  reply = json.encode(reply_to(datagram, id))
  pad_to = reply.size.ceil_div(max_amplification)
  if datagram.size >= pad_to { return reply }

  refusal = json.encode(Reply.too_short(TooShort { id, pad_to }))
  if refusal.size <= max_amplification * datagram.size { refusal } else { none }
}
