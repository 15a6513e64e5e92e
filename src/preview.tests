import time { Timestamp }
import ./board
import ./market { Price, Shares, Side, Snapshot }
import ./samples { offer }

with SharedBoard = board.new(["EAST", "WEST"], 250ms), Turns = Semaphore.new(1)

fn publish(market: Name, price: Price) {
  now = Clock.now()
  sent = Snapshot {
    market,
    symbol: "ACME",
    as_of: Timestamp.of(now),
    fee: 0,
    lot: 1,
    offers: [offer(9_000_000, price)],
    bids: [offer(9_000_000, price)],
  }

  expect shared_state.change(SharedBoard, (held, _) => held.store(sent, now)) == :stored
}

// Asks for a preview just after another order has taken the only turn, which it keeps while
// `meanwhile` runs.
fn reply_after(side: Side, quantity: Shares, meanwhile: concurrent fn()) -> Reply {
  publish("EAST", 10)
  publish("WEST", 10)
  request = Request {
    type: :preview,
    id: "1",
    symbol: "ACME",
    side,
    quantity,
    budget: none,
    target: none,
    limit: none,
    commission: none,
  }

  (_, reply) = tasks.all(
    () => semaphore.with_permit(Turns, meanwhile),
    () => {
      _ = tasks.sleep(1ms)
      respond(request)
    },
  )
  reply
}

test "an order that has waited is quoted from the snapshots that are fresh by then" {
  reply = reply_after(each(Side.all), 100_001, () => {
    _ = tasks.sleep(500ms)
    publish("WEST", 11)
    _ = tasks.sleep(200ms)
  })

  expect reply is :ok(preview) and preview.stale == ["EAST"] and preview.quote.average_price == 11
}

test "an order that outwaits the feed gets an empty quote, and after a second it gets busy" {
  side = each(Side.all)
  reply = reply_after(side, 100_001, () => { _ = tasks.sleep(each(251ms, 999ms)) })
  expect reply is :ok(preview) and preview.stale == ["EAST", "WEST"] and preview.quote.shares == 0
  expect reply_after(side, 100_001, () => { _ = tasks.sleep(1002ms) }) is :busy(_)
}

test "a small order doesn't wait for a turn" {
  reply = reply_after(each(Side.all), 1, () => { _ = tasks.sleep(2s) })
  expect reply is :ok(preview) and preview.stale.is_empty()
}
