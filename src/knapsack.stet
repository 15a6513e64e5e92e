// Finds the best way to add to a basket, by working out the lowest score of every number of shares.
//
// Fees, lots and whole offers make this a knapsack problem. Each offer or bid is cut into pieces
// that are taken or left, and a table with a cell for each number of shares is updated once for
// each piece. For that many shares, the lowest score is the least cost, or the most proceeds.
part proofs/pieces, proofs/rivals, proofs/table

import ./basket { Basket, Fill, Place, Portion }
import ./market { max_shares }
import ./open_offers { are_open_offers, share_score_at, open_offers }
import ./order { Order }
import ./score { sale_surcharge, share_score, surcharge_per_share }

// The most cells to update for one table. Each takes about a nanosecond and a byte.
pub const max_work = 16_000_000

// The work that a market takes apart from its pieces, in passes over the table.
const passes_per_market = 16

// More than any order's score, and small enough that adding any piece's score still fits an Int.
const out_of_reach = 1 << 62

data Piece { place: Place, shares: Size, score: Int }
data Group { fee: Int, pieces: List<Piece> }  // one market's pieces

pub type Knapsack {
  groups: List<Group>,
  stride: Size,  // Every piece is a multiple of this, so cell n stands for n times as many shares.
  cells: Size,
}
  claim @stride > 0 and fit_stride(@groups, [], @stride)

// Nothing is traded yet, and `rival` is any legal split of the same order.
spec fn is_rival(rival: Basket, empty: Basket) -> Bool {
  empty.is_empty() and rival.is_for(empty.order, empty.markets)
}

// A score leaves out the commission, which is the same for every cell but the first.
spec fn basket_score(basket: Basket) -> Int {
  surcharge = if basket.order.is_sale() { sale_surcharge * basket.shares } else { 0 }
  basket.outlay.units - basket.order.commission_on(basket.shares) + surcharge
}

// Returns a number of shares that no addition to the basket exceeds. For a budget, that's what it
// would buy if the markets had no fees, lots or whole offers.
pub fn most_shares(basket: Basket) -> Size {
  claim every rival: Basket {
    if is_rival(rival, basket) { rival.shares <= result }
  }

  places = open_offers(basket)
  proof rivals_add_up(basket, places)
  match basket.order.goal {
    :quantity(quantity) | :sale(quantity, _) =>
      min(quantity - basket.shares, places.sum(place => basket.room_for(place, max_shares)))
    :budget(budget) => {
      available = basket.cash_left(budget)
      var cash = available, total = 0
      for at, place in places {
        invariant cash >= 0
          and outbuys_all(basket, places[..at], total, available.units - cash.units)

        price = basket.offer(place).price
        shares = min(basket.room_for(place, max_shares), cash.units / price.units)
        proof keeps_outbuying(basket, places, at, total, available.units - cash.units, shares)
        cash -= price * shares
        total += shares
      }

      total
    }
  }
}

// Pieces of 1, 2, 4 and more steps, and then the rest, can make up any number of steps. Each share
// has the score `per_share`.
fn cut(place: Place, shares: Size, step: Size, per_share: Int) -> List<Piece> {
  proved require step > 0 and shares % step == 0 and per_share > 0
  claim fit_stride([], result, step) and is_cut(result, shares, step, per_share)

  var pieces = List<Piece>(), left = shares, size = step
  while left > 0 {
    invariant left % step == 0 and size % step == 0 and 0 < size <= shares - left + step

    size = min(size, left)
    piece = Piece { place, shares: size, score: per_share * size }
    proof piece_is_cut(pieces, piece, shares - left, step, per_share)
    pieces.push(piece)
    left -= size
    size *= 2
  }

  pieces
}

// Prepares to add at most `reach` shares to the basket.
pub fn Knapsack.new(basket: Basket, reach: Size) -> Knapsack {
  claim every rival: Basket {
    if is_rival(rival, basket) and rival.shares <= reach { result.can_match(rival) }
  }

  places = open_offers(basket)
  var groups = List<Group>(), stride = 0
  for market, book in basket.markets {
    invariant fit_stride(groups, [], stride) and (stride > 0 or (stride == 0 and groups.is_empty()))
    invariant matches_all(groups, basket, reach, market)

    // A market's divisible shares differ only in price, so just the best `reach` can matter.
    var pieces = List<Piece>(), divisible = 0
    here = places.filter(place => place.market == market)
    for at, place in here {
      invariant fit_stride(groups, pieces, stride)
        and (stride > 0 or (stride == 0 and groups.is_empty()))
      invariant follows_all(pieces, basket, reach, here[..at], divisible, book.lot)

      offer = basket.offer(place)
      shares = basket.room_for(place, if offer.whole { reach } else { reach - divisible })
      if shares == 0 {
        proof offer_is_cut(pieces, [], basket, places, market, at, reach, divisible, shares)
        continue
      }

      step = if offer.whole { shares } else { book.lot }
      added = cut(place, shares, step, share_score(basket.order, offer.price))
      proof offer_is_cut(pieces, added, basket, places, market, at, reach, divisible, shares)
      proof stride_is_narrowed(groups, pieces, stride, added, step, stride.gcd(step))
      pieces += added
      stride = stride.gcd(step)
      if not offer.whole { divisible += shares }
    }

    group = Group { fee: basket.fee_due(market).units, pieces }
    proof market_is_cut(groups, group, basket, places, market, reach, divisible)
    if not group.pieces.is_empty() { groups.push(group) }
  }

  proof scores_are_in_reach()
  proof groups_match_all(groups, basket, reach)
  if groups.is_empty() { return Knapsack { groups, stride: 1, cells: 1 } }
  Knapsack { groups, stride, cells: reach / stride + 1 }
}

pub fn Knapsack.work(self) -> Int {
  @cells * @groups.sum(group => group.pieces.size + passes_per_market)
}

// For each cell, whether the best way to it uses a market, and each of that market's pieces.
data Choices { uses_market: List<Bool>, uses_piece: List<List<Bool>> }

// Lowers each score that's above the score of `cells` fewer plus `extra`, and says which those
// were.
fn relax(edit scores: [Int], before: [Int], cells: Size, extra: Int) -> List<Bool> {
  claim is_relaxed(scores, old scores, before, cells, extra)

  var is_lowered = List.filled(scores.size, false)
  for cell in cells..scores.size {
    candidate = before[cell - cells] + extra
    is_lowered[cell] = candidate < scores[cell]
    scores[cell] = min(candidate, scores[cell])
  }

  is_lowered
}

fn Knapsack.add_group(self, edit scores: List<Int>, at: Size) -> Choices {
  proved require at < @groups.size and are_lowest(scores, @groups[..at], [], @stride)
  claim scores.size == old scores.size and are_lowest(scores, @groups[..at + 1], [], @stride)

  group = @groups[at]
  var with_market = copy scores, uses_piece = List<List<Bool>>()
  for index, piece in group.pieces {
    before = copy with_market
    uses_piece.push(relax(edit with_market, before, piece.shares / @stride, piece.score))
    proof piece_is_added(with_market, before, @groups[..at], group.pieces, index, @stride)
  }

  Choices { uses_market: relax(edit scores, with_market, 0, group.fee), uses_piece }
}

// The pieces can make up this basket's shares for no more than its score, within the table's reach.
pub spec fn Knapsack.can_match(self, rival: Basket) -> Bool {
  rival.shares / @stride < @cells
    and least(@groups, [], rival.shares) <= basket_score(rival) < out_of_reach
}

// What a cell's shares add to the basket's outlay, which has the commission and no surcharge.
fn Knapsack.outlay_at(self, scores: [Int], cell: Size, basket: Basket) -> Int {
  commission = if cell > 0 { basket.commission_due().units } else { 0 }
  scores[cell] + commission - surcharge_per_share(basket.order) * cell * @stride
}

// A purchase takes the most shares that it can pay for. It has no surcharge, so a cell's score is
// what it costs on the markets.
fn Knapsack.cell_to_buy(self, scores: [Int], basket: Basket) -> Size {
  proved require not basket.order.is_sale() and @is_table(scores)
  claim result < scores.size and @is_best_cell(scores, result, basket)

  cash = if basket.order.goal is :budget(budget) {
    basket.cash_left(budget).units
  } else {
    out_of_reach - 1
  }

  cell = scores.find_last_where(score => score <= cash) else panic("buying nothing is free")
  proof last_cell_wins(self, scores, cash, cell)
  cell
}

// A sale takes the fewest shares that reach its target, or else that have the most proceeds.
fn Knapsack.cell_to_sell(self, scores: [Int], basket: Basket) -> Size {
  proved require basket.order.is_sale() and @is_table(scores)
  claim result < scores.size and @is_best_cell(scores, result, basket)

  target = basket.order.target()
  proceeds =
    List.filled_by(scores.size, cell => basket.proceeds().units - @outlay_at(scores, cell, basket))
  enough = proceeds.find_where(cash => target is some(wanted) and cash >= wanted.units)
  cell = enough else proceeds.find_max_by(cash => cash) else panic("there's a cell for no shares")
  proof sale_cell_wins(self, scores, basket, proceeds, cell)
  cell
}

// Makes the best addition that's within reach. The basket has to be the one that this was prepared
// for.
pub fn Knapsack.fill(self, take basket: Basket) -> Basket {
  from basket
  claim result.is_for(old basket.order, old basket.markets) and result.covers_fees()
  claim every rival: Basket {
    if is_rival(rival, old basket) and @can_match(rival) { result.is_as_good_as(rival) }
  }

  var scores = List.filled(@cells, out_of_reach), choices = List<Choices>()
  scores[0] = 0
  for at in 0..@groups.size {
    // No cell's score is above the lowest that the markets so far allow for its shares.
    invariant are_lowest(scores, @groups[..at], [], @stride)

    choices.push(@add_group(edit scores, at))
  }

  var cell = if basket.order.is_sale() {
    @cell_to_sell(scores, basket)
  } else {
    @cell_to_buy(scores, basket)
  }

  planned = (basket.shares + cell * @stride, basket.outlay.units + @outlay_at(scores, cell, basket))

  for at, group in reverse @groups {
    if not choices[at].uses_market[cell] { continue }

    for index, piece in reverse group.pieces {
      if choices[at].uses_piece[index][cell] {
        basket.add_up_to(piece.place, piece.shares)
        cell -= piece.shares / @stride
      }
    }
  }

  // The way back through the table isn't proved, so it's checked.
  if (basket.shares, basket.outlay.units) != planned {
    panic("the pieces don't add up to their cell")
  }

  basket.drop_losses()
  basket
}
