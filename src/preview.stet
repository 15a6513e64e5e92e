// Quotes a request from the board: a small order at once, and a large one when its turn comes.
import cores
import json { Json }
import semaphore { Semaphore }
import shared_state
import tasks
import ./board { Board, SharedBoard, View }
import ./market { Name }
import ./order { Order }
import ./quote { Quote, is_best_quote, is_true_quote }
import ./request { Invalid, Request, RequestId }
import ./search { is_quick, search }

// The app may have given up on an order that waited longer. A search that has begun is finished,
// since under overload every order's turn comes at the last moment.
const max_wait = 1s

// Large orders wait here for a thread, and not in `cores.compute`, whose work can't read the board
// when its turn comes.
pub shared port Turns = Semaphore

pub fn turns() -> Semaphore { Semaphore.new(cores.count()) }

pub data Preview is Json { id: RequestId, quote: Quote, is_best: Bool, stale: List<Name> }
pub data Busy is Json { id: RequestId }
pub data TooShort is Json { id: RequestId?, pad_to: Size }

pub type Reply = ok(Preview) | invalid(Invalid) | busy(Busy) | too_short(TooShort)
pub Reply is Json { tag = :member("status") }

spec fn Preview.is_true(self, order: Order, view: View) -> Bool {
  is_true_quote(@quote, order, view.fresh)
    and @stale == view.stale
    and (not @is_best or is_best_quote(@quote, order, view.fresh))
}

fn Preview.new(id: RequestId, order: Order, view: View) -> Preview {
  claim result.id == id and result.is_true(order, view)

  found = search(order, view.fresh)
  Preview { id, quote: Quote(found.basket), is_best: found.is_best, stale: view.stale }
}

// The preview is true to this request's order, and to the board as it stood when the clock was
// read.
spec fn Preview.answers(self, request: Request, order: Order) -> Bool {
  @id == request.id
    and request.asks_for(order)
    and any Board.view(_, symbol, side, now) returned view {
      symbol == request.symbol
        and side == request.side
        and Clock.now returned now
        and @is_true(order, view)
    }
}

fn current_view(request: Request) -> View {
  shared_state.read(SharedBoard, board => board.view(request.symbol, request.side, Clock.now()))
}

// Returns none for a large order.
fn quick_preview(request: Request, order: Order) -> Preview? {
  proved require request.asks_for(order)
  claim if result is some(preview) { preview.answers(request, order) }
  claim if result is none { is_quick returned false } else { is_quick returned true }

  view = current_view(request)
  if is_quick(order, view.fresh) { Preview(request.id, order, view) } else { none }
}

// A long search runs on another thread, so that it holds up neither the feed nor small orders.
// Returns none if it's canceled.
fn large_preview(request: Request, order: Order) -> Preview? {
  proved require request.asks_for(order)
  claim if result is some(preview) { preview.answers(request, order) }

  view = current_view(request)
  preview = cores.compute(() => Preview(request.id, order, view))
  prove if preview is some(made) { made.id == request.id and made.is_true(order, view) }
  preview
}

pub fn respond(request: Request) -> Reply {
  claim if result is :ok(preview) {
    any order: Order { preview.answers(request, order) }
  }

  // Every valid request gets a quote, unless it's a large one. That's quoted only in its turn.
  claim match result {
    :ok(preview) => is_quick returned true or large_preview returned some(preview)
    :invalid(invalid) => invalid.id == request.id and not request.is_valid()
    :busy(busy) => busy.id == request.id and is_quick returned false
    :too_short(_) => false
  }

  order = request.order() catch invalid { return :invalid(invalid) }
  if quick_preview(request, order) is some(preview) { return :ok(preview) }

  preview = semaphore.with_permit(
    Turns,
    max_wait,
    () => large_preview(request, order),
  ) catch tasks.CancelReason(_) {
    none
  }

  :ok(preview else return :busy(Busy { id: request.id }))
}
