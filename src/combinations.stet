// Quick plans that try every combination of a few offers, and fill the rest of the order from the
// others. Several offers may fit an order together, though none of them helps alone.
//
// A block is a whole offer or an odd lot, which is one lot of a size that isn't round.
import ./basket { Basket, Place }
import ./market { max_shares }
import ./round_lots { RoundOffers, is_round }
import ./sweep { sweep }

// Each one doubles the number of combinations. README.md's bounds are stated for this many.
const max_combined = 8

// Fills a basket with each choice of the places, from none to all. Returns the first of the best.
fn best_combination(take empty: Basket, places: [Place], fill: fn(edit Basket, [Place])) -> Basket {
  from empty, fill

  var choices: List<List<Place>> = [[]]
  for place in places { choices += choices.map(chosen => chosen + [place]) }

  var best = empty
  fill(edit best, choices[0])
  for chosen in choices[1..] {
    var basket = empty
    fill(edit basket, chosen)
    if basket.is_better_than(best) { best = basket }
  }

  best
}

// Combines the largest whole offers, and sweeps the rest best price first.
pub fn combine_wholes(take empty: Basket, by_price: [Place]) -> Basket {
  from empty
  claim result.is_for(old empty.order, old empty.markets) and result.covers_fees()

  var wholes = by_price.filter(place => empty.offer(place).whole)
  wholes.sort_by_int(place => -empty.offer(place).shares)
  wholes.truncate(max_combined)
  others = by_price.filter(place => not wholes.has(place))
  best_combination(empty, wholes, (basket, chosen) => { basket = sweep(basket, chosen + others) })
}

// Returns the place of each block that the order could take, or none if there are too many to
// combine.
pub fn few_blocks(empty: Basket, by_price: [Place]) -> List<Place>? {
  var blocks = List<Place>()
  for place in by_price.filter(place => not is_round(empty, place)) {
    count = empty.room_for(place, max_shares) / empty.step_at(place)
    if blocks.size + count > max_combined { return none }
    blocks.grow_by(count, place)
  }

  blocks
}

// Combines all of a purchase's blocks, so one combination has just those of the best split. The
// rest comes from round lots, at the lowest prices but for fewer than 100 shares, and with no
// regard to fees.
pub fn combine_blocks(take empty: Basket, by_price: [Place], blocks: [Place]) -> Basket {
  from empty
  proved require not empty.order.is_sale()
  claim result.is_for(old empty.order, old empty.markets) and result.covers_fees()

  others = by_price.filter(place => is_round(empty, place))
  round_offers = RoundOffers(empty, others)
  best_combination(empty, blocks, (basket, chosen) => {
    for place in chosen { basket.add_up_to(place, basket.step_at(place)) }

    if basket.order.goal is :quantity(quantity) {
      round_offers.top_up(edit basket, quantity)
    } else {
      basket = sweep(basket, others)
    }
  })
}
