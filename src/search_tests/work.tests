// Limits on the work that a search takes. A sale has the same ones as a purchase.
import tasks
import ../market { Book, Fee, Money, Offer, Side }
import ../samples { budget, offer, offering, quantity, sale, whole, with_commission }
import ../order { Order }
import ../search { is_quick, search }

// A test measures CPU time by counting steps, so these limits mean the same on every machine. Ten
// million steps take a built server about 1.5 ms. `stet eval --cost` prints how many a call takes.
// Returns the shares that are traded, and whether the split is called the best.
fn search_within(million_steps: Int, order: Order, markets: [Book]) -> (Int, Bool) {
  tasks.isolated(limits: tasks.Limits { cpu: :total(1ms * million_steps) }, () => {
    found = search(order, markets)
    (found.basket.shares, found.is_best)
  })
}

// Every market is full, and no two markets' offers match. The prices get worse from 10, and the
// best `wholes` on each market are whole.
fn full_books(side: Side, smallest: Int, wholes: Int, fee: Fee = 1) -> List<Book> {
  tick = if side == :buy { 100 } else { -100 }
  List.filled_by(16, market => {
    offers = List.filled_by(64, at => Offer {
      price: Money.units(100_000 + tick * at),
      shares: smallest + 64 * market + at,
      whole: at < wholes,
    })

    offering(offers, fee)
  })
}

// The millions of steps that are allowed on full books with this many whole offers each. Each limit
// is 10 to 20% above the most that its kind of book takes.
const limits_by_wholes = [(0, 120), (1, 135), (60, 200), (64, 180)]

// Orders of every kind for about this many shares of the full books.
fn orders_for(side: Side, shares: Int) -> List<Order> {
  match side {
    :buy => [quantity(shares), budget(Money(10 * shares))]
    :sell => [sale(shares), sale(shares, Money(9 * shares)), sale(shares, Money(11 * shares))]
  }
}

// With the top fee, many of a sale's sweeps end by dropping their markets.
test "no kind of full book takes a large order past its limit on work" {
  (wholes, million_steps) = each(limits_by_wholes)
  (side, fee) = each((Side.buy, 1), (Side.sell, 1), (Side.sell, 1_000_000))
  markets = full_books(side, smallest: each(1, 10_001), wholes, Money(fee))
  for order in orders_for(side, shares: each(20_000, 500_000, 100_000_000)) {
    (traded, _) = search_within(million_steps, order, markets)
    expect traded > 0 or fee == 1_000_000
  }
}

// The top commission leaves some of these budgets with nothing to spend, and some sales with a
// loss.
test "no commission takes a large order past the limits on work" {
  (wholes, million_steps) = each(limits_by_wholes)
  shares = each(20_000, 500_000, 100_000_000)
  (side, order) = each(
    (Side.buy, budget(Money(10 * shares))),
    (Side.sell, sale(shares)),
    (Side.sell, sale(shares, Money(5 * shares))),
  )
  markets = full_books(side, smallest: each(1, 10_001), wholes)
  (traded, _) = search_within(million_steps, with_commission(order, 1_000_000), markets)
  expect (traded > 0) == (shares > 20_000)
}

// Nearly all of this work is in the sweeps, and the purchase takes 51 million steps.
test "a large order among 1,024 whole offers or bids is quoted within its limit on work" {
  offers = full_books(:buy, smallest: 10_001, wholes: 64)
  expect search_within(60, quantity(5_000_000), offers) == (4_999_999, false)

  bids = full_books(:sell, smallest: 10_001, wholes: 64)
  order = sale(5_000_000, target: each(none, 49_224_414.64, 1_000_000_000))
  expect not search_within(60, order, bids).1
  expect search(order, bids).basket.proceeds() >= 49_224_414.64
}

// Nearly all of this work is in tables. The sizes are close enough that one of them comes near the
// most that the search allows for an exact table, and another for refining a sweep.
test "no size of order makes the search's tables larger than their limit" {
  markets = [offering([offer(100_000_000, 2)])]
  var shares = 300_000
  while shares < 1_200_000 {
    expect search_within(95, quantity(shares), markets).0 == shares
    shares += shares / 5
  }
}

// A combination wins here, so it's refined too, in a third table. That takes 74 million steps.
test "a large order that needs several whole offers together is within its limit on work" {
  wholes = [whole(4_000_001, 10), whole(3_000_000, 10.01), whole(3_000_000, 10.02)]
  markets = [offering(wholes + [whole(3_000_000, 10.03), offer(500_000, 11)])]
  expect search_within(85, quantity(9_500_000), markets) == (9_500_000, false)
}

// All 256 combinations of blocks fit in these orders, and the rest comes in lots of every round
// size.
test "eight blocks on full books don't take a large purchase past its limit on work" {
  var markets = full_books(:buy, smallest: each(101, 10_001), wholes: 0)
  for at, edit market in markets { market.lot = [1, 10, 100][at % 3] }

  markets[15] = each(
    offering(List.filled_by(8, at => whole(1001 + at, 10))),
    offering([offer(8008, 10)], lot: 1001),
  )
  for order in orders_for(:buy, shares: each(20_001, 500_001, 5_000_001, 100_000_000)) {
    expect search_within(135, order, markets).0 > 0
  }
}

test "only an order with a small table counts as quick" {
  markets = [offering([offer(9_000_000, 2)])]
  expect is_quick(quantity(1000), markets) and not is_quick(quantity(20_000), markets)
}

// The server answers these on the thread that also takes the feed's snapshots.
test "an order that counts as quick takes a small part of a large one's work" {
  (side, has_target) = each((Side.buy, false), (Side.sell, false), (Side.sell, true))
  markets = each([offering([offer(100_000_000, 2)])], full_books(side, smallest: 1, wholes: 1))
  var size = 100
  loop {
    order = match side {
      :buy => quantity(size)
      :sell => if has_target { sale(100_000_000, Money(size)) } else { sale(size) }
    }

    if not is_quick(order, markets) { break }
    (traded, is_best) = search_within(4, order, markets)
    expect is_best and (has_target or traded == size)
    size += size / 5
  }

  expect size > 100
}
