// Finds the best way to add to a basket, by working out the least cost of every number of shares.
//
// Fees, lots and whole offers make this a knapsack problem. Each offer is cut into pieces that are
// taken or left, and a table with a cell for each number of shares is updated once for each piece.
// A sale has the same table, since its cheapest way to a number of shares has the most proceeds.
part proofs/pieces, proofs/rivals, proofs/table

import ./basket { Basket, Fill, Place, Portion }
import ./market { max_shares }
import ./open_offers { are_open_offers, charge_at, open_offers }
import ./order { Order, sale_surcharge }

// The most cells to update for one table. Each takes about a nanosecond and a byte.
pub const max_work = 16_000_000

// What a market costs in work apart from its pieces, in passes over the table.
const passes_per_market = 16

// More than any order costs, and small enough that adding any piece's cost still fits an Int.
const out_of_reach = 1 << 62

// Costs in this module are in Money's smallest unit, and include the order's surcharge. The table
// leaves out the commission, which is the same for every cell but the first.
data Piece { place: Place, shares: Size, cost: Int }
data Group { fee: Int, pieces: List<Piece> }  // one market's pieces

pub type Knapsack {
  groups: List<Group>,
  stride: Size,  // Every piece is a multiple of this, so cell n stands for n times as many shares.
  cells: Size,
}
  claim @stride > 0 and fit_stride(@groups, [], @stride)

// Nothing is bought yet, and `rival` is any legal split of the same order.
spec fn is_rival(rival: Basket, empty: Basket) -> Bool {
  empty.is_empty() and rival.is_for(empty.order, empty.markets)
}

// A basket's cost as the table counts it.
spec fn charged(basket: Basket) -> Int {
  surcharge = if basket.order.is_sale() { sale_surcharge * basket.shares } else { 0 }
  basket.outlay.units - basket.order.commission_on(basket.shares) + surcharge
}

// Returns a number of shares that no addition to the basket exceeds. For a budget, that's what it
// would buy if the markets had no fees, lots or whole offers.
pub fn most_shares(basket: Basket) -> Size {
  claim every rival: Basket {
    if is_rival(rival, basket) { rival.shares <= result }
  }

  places = open_offers(basket)
  proof rivals_add_up(basket, places)
  match basket.order.goal {
    :quantity(quantity) | :sale(quantity, _) =>
      min(quantity - basket.shares, places.sum(place => basket.room_for(place, max_shares)))
    :budget(budget) => {
      available = basket.cash_left(budget)
      var cash = available, total = 0
      for at, place in places {
        invariant cash >= 0
          and outbuys_all(basket, places[..at], total, available.units - cash.units)

        price = basket.offer(place).price
        shares = min(basket.room_for(place, max_shares), cash.units / price.units)
        proof keeps_outbuying(basket, places, at, total, available.units - cash.units, shares)
        cash -= price * shares
        total += shares
      }

      total
    }
  }
}

// Pieces of 1, 2, 4 and more steps, and then the rest, can make up any number of steps.
fn cut(place: Place, shares: Size, step: Size, price: Int) -> List<Piece> {
  proved require step > 0 and shares % step == 0 and price > 0
  claim fit_stride([], result, step) and is_cut(result, shares, step, price)

  var pieces = List<Piece>(), left = shares, size = step
  while left > 0 {
    invariant left % step == 0 and size % step == 0 and 0 < size <= shares - left + step

    size = min(size, left)
    piece = Piece { place, shares: size, cost: price * size }
    proof piece_is_cut(pieces, piece, shares - left, step, price)
    pieces.push(piece)
    left -= size
    size *= 2
  }

  pieces
}

// Prepares to add at most `reach` shares to the basket.
pub fn Knapsack.new(basket: Basket, reach: Size) -> Knapsack {
  claim every rival: Basket {
    if is_rival(rival, basket) and rival.shares <= reach { result.can_match(rival) }
  }

  places = open_offers(basket)
  var groups = List<Group>(), stride = 0
  for market, book in basket.markets {
    invariant fit_stride(groups, [], stride) and (stride > 0 or (stride == 0 and groups.is_empty()))
    invariant matches_all(groups, basket, reach, market)

    // A market's divisible shares differ only in price, so just the cheapest `reach` can matter.
    var pieces = List<Piece>(), divisible = 0
    here = places.filter(place => place.market == market)
    for at, place in here {
      invariant fit_stride(groups, pieces, stride)
        and (stride > 0 or (stride == 0 and groups.is_empty()))
      invariant follows_all(pieces, basket, reach, here[..at], divisible, book.lot)

      offer = basket.offer(place)
      shares = basket.room_for(place, if offer.whole { reach } else { reach - divisible })
      if shares == 0 {
        proof offer_is_cut(pieces, [], basket, places, market, at, reach, divisible, shares)
        continue
      }

      step = if offer.whole { shares } else { book.lot }
      added = cut(place, shares, step, basket.order.charge(offer.price))
      proof offer_is_cut(pieces, added, basket, places, market, at, reach, divisible, shares)
      proof stride_is_narrowed(groups, pieces, stride, added, step, stride.gcd(step))
      pieces += added
      stride = stride.gcd(step)
      if not offer.whole { divisible += shares }
    }

    group = Group { fee: basket.fee_due(market).units, pieces }
    proof market_is_cut(groups, group, basket, places, market, reach, divisible)
    if not group.pieces.is_empty() { groups.push(group) }
  }

  proof costs_are_in_reach()
  proof groups_match_all(groups, basket, reach)
  if groups.is_empty() { return Knapsack { groups, stride: 1, cells: 1 } }
  Knapsack { groups, stride, cells: reach / stride + 1 }
}

pub fn Knapsack.work(self) -> Int {
  @cells * @groups.sum(group => group.pieces.size + passes_per_market)
}

// For each cell, whether the cheapest way to it uses a market, and each of that market's pieces.
data Choices { uses_market: List<Bool>, uses_piece: List<List<Bool>> }

// Lowers each cost that's above the cost of `cells` fewer plus `extra`, and says which those were.
fn relax(edit costs: [Int], before: [Int], cells: Size, extra: Int) -> List<Bool> {
  claim is_relaxed(costs, old costs, before, cells, extra)

  var is_lowered = List.filled(costs.size, false)
  for cell in cells..costs.size {
    candidate = before[cell - cells] + extra
    is_lowered[cell] = candidate < costs[cell]
    costs[cell] = min(candidate, costs[cell])
  }

  is_lowered
}

fn Knapsack.add_group(self, edit costs: List<Int>, at: Size) -> Choices {
  proved require at < @groups.size and are_lowest(costs, @groups[..at], [], @stride)
  claim costs.size == old costs.size and are_lowest(costs, @groups[..at + 1], [], @stride)

  group = @groups[at]
  var with_market = copy costs, uses_piece = List<List<Bool>>()
  for index, piece in group.pieces {
    before = copy with_market
    uses_piece.push(relax(edit with_market, before, piece.shares / @stride, piece.cost))
    proof piece_is_added(with_market, before, @groups[..at], group.pieces, index, @stride)
  }

  Choices { uses_market: relax(edit costs, with_market, 0, group.fee), uses_piece }
}

// The pieces can make up this basket's shares for no more than it costs, within the table's reach.
pub spec fn Knapsack.can_match(self, rival: Basket) -> Bool {
  rival.shares / @stride < @cells
    and least(@groups, [], rival.shares) <= charged(rival) < out_of_reach
}

// What a cell's shares add to the basket's outlay, which has the commission and no surcharge.
fn Knapsack.outlay_at(self, costs: [Int], cell: Size, basket: Basket) -> Int {
  commission = if cell > 0 { basket.commission_due().units } else { 0 }
  costs[cell] + commission - basket.order.surcharge() * cell * @stride
}

// A purchase takes the most shares that it can pay for.
fn Knapsack.cell_to_buy(self, costs: [Int], basket: Basket) -> Size {
  proved require not basket.order.is_sale() and @is_table(costs)
  claim result < costs.size and @is_best_cell(costs, result, basket)

  cash = if basket.order.goal is :budget(budget) {
    basket.cash_left(budget).units
  } else {
    out_of_reach - 1
  }

  cell = costs.find_last_where(cost => cost <= cash) else panic("buying nothing is free")
  proof last_cell_wins(self, costs, cash, cell)
  cell
}

// A sale takes the fewest shares that reach its target, or else that have the most proceeds.
fn Knapsack.cell_to_sell(self, costs: [Int], basket: Basket) -> Size {
  proved require basket.order.is_sale() and @is_table(costs)
  claim result < costs.size and @is_best_cell(costs, result, basket)

  target = basket.order.target()
  proceeds =
    List.filled_by(costs.size, cell => basket.proceeds().units - @outlay_at(costs, cell, basket))
  enough = proceeds.find_where(cash => target is some(wanted) and cash >= wanted.units)
  cell = enough else proceeds.find_max_by(cash => cash) else panic("there's a cell for no shares")
  proof sale_cell_wins(self, costs, basket, proceeds, cell)
  cell
}

// Makes the best addition that's within reach. The basket has to be the one that this was prepared
// for.
pub fn Knapsack.fill(self, take basket: Basket) -> Basket {
  from basket
  claim result.is_for(old basket.order, old basket.markets) and result.covers_fees()
  claim every rival: Basket {
    if is_rival(rival, old basket) and @can_match(rival) { result.is_as_good_as(rival) }
  }

  var costs = List.filled(@cells, out_of_reach), choices = List<Choices>()
  costs[0] = 0
  for at in 0..@groups.size {
    // No cell costs more than the markets so far could sell its shares for.
    invariant are_lowest(costs, @groups[..at], [], @stride)

    choices.push(@add_group(edit costs, at))
  }

  var cell = if basket.order.is_sale() {
    @cell_to_sell(costs, basket)
  } else {
    @cell_to_buy(costs, basket)
  }

  planned = (basket.shares + cell * @stride, basket.outlay.units + @outlay_at(costs, cell, basket))

  for at, group in reverse @groups {
    if not choices[at].uses_market[cell] { continue }

    for index, piece in reverse group.pieces {
      if choices[at].uses_piece[index][cell] {
        basket.add_up_to(piece.place, piece.shares)
        cell -= piece.shares / @stride
      }
    }
  }

  // The way back through the table isn't proved, so it's checked.
  if (basket.shares, basket.outlay.units) != planned {
    panic("the pieces don't add up to their cell")
  }

  basket.drop_losses()
  basket
}
