// The app's side of the protocol. Each datagram is an order, and is answered with a quote.
import cores
import json { Json }
import shared_state
import tasks
import ./board { SharedBoard, View }
import ./market { Name, Price, Shares }
import ./order { Budget, Order }
import ./quote { Quote, is_true_quote }
import ./search { is_quick, search }

// A reply that took longer would show old prices, and the app may have given up on it.
const deadline = 1s

// A sender's address can be forged, so a long reply to a short request could be used to flood
// someone else. An app earns a longer reply by padding its request with spaces.
const max_amplification = 3

type RequestId = Text where 1 <= it.size <= 64
type Kind is Json = preview

data Request is Json {
  type: Kind,
  id: RequestId,
  symbol: Name,
  quantity: Shares?,
  budget: Budget?,
  limit: Price?,
}

data Preview is Json { id: RequestId, quote: Quote, is_best: Bool, stale: List<Name> }
data Invalid is Json { id: RequestId?, message: Text }
data Busy is Json { id: RequestId }
data TooShort is Json { id: RequestId?, pad_to: Size }

type Reply = ok(Preview) | invalid(Invalid) | busy(Busy) | too_short(TooShort)
Reply is Json { tag = :member("status") }

// Returns none unless the request has a quantity or a budget, and not both.
fn Request.order(self) -> Order? {
  match (@quantity, @budget) {
    (some(quantity), none) => Order { goal: :quantity(quantity), limit: @limit }
    (none, some(budget)) => Order { goal: :budget(budget), limit: @limit }
    else => none
  }
}

fn Preview.new(id: RequestId, order: Order, view: View) -> Preview {
  claim is_true_quote(result.quote, order, view.fresh) and result.stale == view.stale

  found = search(order, view.fresh)
  Preview { id, quote: Quote(found.basket), is_best: found.is_best, stale: view.stale }
}

fn reply_to(message: json.Node, id: RequestId?) -> Reply {
  // Strict, since a misspelled "limit" would otherwise mean that there's no limit.
  request = message.decode_strict<Request>() catch e {
    return :invalid(Invalid { id, message: e.public_message() })
  }

  order = request.order()
    else return :invalid(Invalid { id, message: "give either a quantity or a budget" })
  view = shared_state.read(SharedBoard, board => board.view(request.symbol, Clock.now()))
  if is_quick(order, view.fresh) { return :ok(Preview(request.id, order, view)) }

  // A long search waits for another thread, so that it holds up neither the feed nor small orders.
  preview = tasks.limit_waits(deadline, () => cores.compute(() => Preview(request.id, order, view)))
  :ok(preview else return :busy(Busy { id: request.id }))
}

// Returns none, for no reply, unless the datagram says that it's a request. No reply says so, or
// one forged datagram could set two servers answering each other forever.
pub fn answer(datagram: [u8]) -> Text? {
  claim if result is some(reply) { reply.size <= 3 * datagram.size }

  message = json.parse(datagram) catch _ { return none }
  if message.at("type").as_text() != "preview" { return none }

  id = RequestId.of(message.at("id").as_text() else "")
  reply = json.encode(reply_to(message.root(), id))
  pad_to = reply.size.ceil_div(max_amplification)
  if datagram.size >= pad_to { return reply }

  refusal = json.encode(Reply.too_short(TooShort { id, pad_to }))
  if refusal.size <= max_amplification * datagram.size { refusal } else { none }
}
