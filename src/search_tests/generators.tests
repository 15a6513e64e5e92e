// Generated markets and orders for the search. Any of the markets serve as offers or as bids.
import random
import ../market { Book, Fee, Money, Offer, Price, Side }
import ../order { Order }
import ../samples { budget, offer, offering, quantity, sale, whole, with_commission }
import ./models { best_by_listing }

// Few enough shares that every split can be listed.
pub type Few = Int where 1 <= it <= 6
pub type SmallOffers = List<(Few, Few, Bool)> where it.size <= 3
pub type SmallLot = Int where 1 <= it <= 3
pub data SmallMarket { offers: SmallOffers, fee: Few?, lot: SmallLot }
pub type SmallMarkets = List<SmallMarket> where it.size <= 4

pub fn small_books(markets: SmallMarkets) -> List<Book> {
  markets.map(
    SmallMarket { offers, fee, lot } => offering(
      offers.map(((shares, price, whole)) => Offer { price: Money(price), shares, whole }),
      fee: Money(fee else 0),
      lot,
    )
  )
}

pub type Amount = Int where 1 <= it <= 60
pub data SmallTerms { shares: Amount, cash: Amount, limit: Few?, commission: Few? }

// Returns an order of each kind on these terms.
pub fn small_orders(terms: SmallTerms) -> List<Order> {
  shares = terms.shares
  cash = Money(terms.cash)
  limit = terms.limit.map(price => Money(price))
  orders: List<Order> = [
    quantity(shares, limit),
    budget(cash, limit),
    sale(shares, limit: limit),
    sale(shares, cash, limit),
  ]
  orders.map(order => with_commission(order, terms.commission.map(amount => Money(amount))))
}

// Sizes that share some factors and not others, so that the table's stride varies.
const lot_sizes = [1, 7, 100, 1000, 1001, 1500, 25_000, 1_000_003]

fn odd_price(edit rng: random.Rng) -> Price { Money.units(100_000 + rng.below(30) * 37) }

// An offer holds only a few lots, or is taken whole, so the model can still list every split.
pub fn books_of_large_lots(edit rng: random.Rng) -> List<Book> {
  lots = List.filled_by(2, _ => lot_sizes[rng.below(lot_sizes.size)])
  List.filled_by(1 + rng.below(3), _ => {
    lot = lots[rng.below(lots.size)]
    offers = List.filled_by(1 + rng.below(3), _ => {
      price = odd_price(edit rng)
      match rng.below(4) {
        0 => whole(lot * (1 + rng.below(if lot < 100 { 5000 } else { 5 })), price)
        1 => offer(1 + rng.below(4 * lot), price)
        else => offer(lot * (1 + rng.below(3)), price)
      }
    })

    offering(offers, fee: Money.units(rng.below(3) * rng.below(500 * lot)), lot)
  })
}

// Offers of any size, at prices from 10 to 15, of which no more than `most_wholes` are whole.
// A third of the markets have lots of `lot_size`, and the rest trade single shares.
pub fn books_of_few_wholes(
  edit rng: random.Rng,
  most_wholes: Int,
  lot_size: Int = 10,
) -> List<Book> {
  var markets = List<Book>(), wholes_left = most_wholes
  for _ in 0..1 + rng.below(4) {
    lot = [1, 1, lot_size][rng.below(3)]
    var offers = List<Offer>()
    for _ in 0..1 + rng.below(4) {
      is_whole = wholes_left > 0 and rng.below(3) > 0
      if is_whole { wholes_left -= 1 }
      price = Money.units(100_000 + rng.below(50_000))
      offers.push(Offer { price, shares: lot * (1 + rng.below(2000 / lot)), whole: is_whole })
    }

    markets.push(offering(offers, fee: Money(rng.below(2) * rng.below(30)), lot))
  }

  markets
}

// Offers of at most eight blocks between them, which are whole offers and lots of any size but 1,
// 10 and 100. Prices are often tied, close or far apart, and a few shares can be all that a market
// has.
pub fn books_of_few_blocks(edit rng: random.Rng) -> List<Book> {
  var markets = List<Book>(), blocks_left = 8
  for _ in 0..2 + rng.below(5) {
    lot = [1, 1, 10, 100, 100, 2 + rng.below(98), 101 + rng.below(2000)][rng.below(7)]
    var offers = List<Offer>()
    for _ in 0..1 + rng.below(3) {
      price = Money.units(100 * [1000, 1000, 1001, 1100, 1999, 2000][rng.below(6)])
      is_whole = rng.below(4) == 0
      lots = 1 + rng.below(if lot is 1 | 10 | 100 { [150, 3000][rng.below(2)] / lot } else { 3 })
      blocks = if is_whole { 1 } else if lot is 1 | 10 | 100 { 0 } else { lots }
      if blocks > blocks_left { continue }

      blocks_left -= blocks
      spare = if is_whole { 0 } else { rng.below(2) * rng.below(lot) }
      offers.push(Offer { price, shares: lots * lot + spare, whole: is_whole })
    }

    markets.push(offering(offers, fee: Money(rng.below(2) * rng.below(30)), lot))
  }

  markets
}

// Returns from one share to all that the markets hold.
pub fn random_shares(edit rng: random.Rng, markets: [Book]) -> Int {
  1 + rng.below(markets.sum(market => market.offers.sum(offer => offer.shares)))
}

// Half of the orders have none, and the rest are worth up to a few shares or up to many.
pub fn random_commission(edit rng: random.Rng) -> Fee? {
  if rng.below(2) == 0 { none } else { Money.units(rng.below(10.pow(5 + rng.below(6)))) }
}

// Returns the number or one of its neighbors, but at least 1.
fn near(edit rng: random.Rng, number: Int) -> Int { max(number - 1 + rng.below(3), 1) }

// Returns an order for `books_of_large_lots`. Half of the purchases and of the targets are within a
// share, or the smallest coin, of what some split comes to.
pub fn random_order(edit rng: random.Rng, side: Side, markets: [Book]) -> Order {
  limit: Price? = if rng.below(4) == 0 { odd_price(edit rng) } else { none }
  commission = random_commission(edit rng)
  shares = random_shares(edit rng, markets)
  is_on_edge = rng.below(2) == 0
  order = match side {
    :buy => {
      (filled, cost) =
        best_by_listing(with_commission(quantity(shares, limit), commission), markets)
      cash = if is_on_edge { near(edit rng, cost.units) } else { 100_500 * shares }
      wanted = if is_on_edge { near(edit rng, filled) } else { shares }
      if rng.below(2) == 0 { quantity(wanted, limit) } else { budget(Money.units(cash), limit) }
    }
    :sell => {
      fewer = 1 + rng.below(shares)
      (_, proceeds) =
        best_by_listing(with_commission(sale(fewer, limit: limit), commission), markets)
      cash = if is_on_edge { near(edit rng, proceeds.units) } else { 100_500 * fewer }
      sale(shares, if rng.below(3) == 0 { none } else { Money.units(cash) }, limit)
    }
  }

  with_commission(order, commission)
}
