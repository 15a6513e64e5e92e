// A rival is any legal split of the same order. These lemmas add one up offer by offer, in the
// sequence in which the search goes through them. They count scores, so they hold for both sides.
part of knapsack

spec fn fill_at(rival: Basket, place: Place) -> Fill? {
  portion = try rival.portions.get(place.market)
  portion.fills.get(place.offer)
}

spec fn held(rival: Basket, place: Place) -> Int {
  claim result >= 0

  fill = fill_at(rival, place) else return 0
  fill.shares
}

// The score of shares of this value, before fees.
spec fn score_for(order: Order, shares: Int, value: Int) -> Int {
  if order.is_sale() { sale_surcharge * shares - value } else { value }
}

spec fn portion_score(portion: Portion, order: Order) -> Int {
  score_for(order, portion.shares, portion.subtotal.units)
}

spec fn fill_score(rival: Basket, place: Place) -> Int {
  fill = fill_at(rival, place) else return 0
  score_for(rival.order, fill.shares, fill.price.units * fill.shares)
}

spec fn held_in(rival: Basket, places: [Place]) -> Int { places.sum(place => held(rival, place)) }

spec fn score_in(rival: Basket, places: [Place]) -> Int {
  places.sum(place => fill_score(rival, place))
}

// Whatever a rival takes from an offer, an empty basket could take too.
proof fn rival_fits(rival: Basket, empty: Basket, place: Place) {
  require is_rival(rival, empty)
  claim fill_score(rival, place) == share_score_at(empty, place) * held(rival, place)
  claim held(rival, place) == 0 or empty.can_add(place, held(rival, place))

  if rival.portions.get(place.market) is some(portion)
      and portion.fills.get(place.offer) is some(fill) {
    prove every other in rival.portions { other.subtotal.units >= 0 and other.fee.units >= 0 } by {
      prove every each in other.fills { each.price.units * each.shares >= 0 }
    }

    prove every each in portion.fills { each.price.units * each.shares >= 0 }
  }
}

// A sum over a market's offers can be taken in any sequence, and can leave out those that add 0.
proof fn sum_by_offer(places: [Place], amounts: [Int]) {
  require every place in places { place.offer < amounts.size }
  require every i in 0..places.size {
    every j in 0..i { places[j].offer != places[i].offer }
  }

  require every offer, amount in amounts {
    amount == 0 or any place in places { place.offer == offer }
  }

  claim places.sum(place => amounts.get(place.offer) else 0) == amounts.sum()

  if places.last() is some(last) {
    rest = places[..places.size - 1]
    others = amounts.with_item_at(last.offer, 0)
    sum_by_offer(rest, others)
  }
}

spec fn on_market(places: [Place], market: Int) -> [Place] {
  places.filter(place => place.market == market)
}

proof fn market_adds_up(rival: Basket, empty: Basket, places: [Place], market: Int) {
  require is_rival(rival, empty), are_open_offers(places, empty), 0 <= market < rival.portions.size
  claim held_in(rival, on_market(places, market)) == rival.portions[market].shares
  claim score_in(rival, on_market(places, market))
    == portion_score(rival.portions[market], rival.order)

  here = on_market(places, market)
  fills = rival.portions[market].fills

  prove every offer in 0..fills.size {
    fills[offer].shares == 0 or here.has(Place { market, offer })
  } by {
    rival_fits(rival, empty, Place { market, offer })
  }

  shares = fills.map(fill => fill.shares)
  sum_by_offer(here, shares)
  sum_same(here, place => held(rival, place), place => shares.get(place.offer) else 0)
  scores = fills.map(fill => score_for(rival.order, fill.shares, fill.price.units * fill.shares))
  sum_by_offer(here, scores)
  sum_same(here, place => fill_score(rival, place), place => scores.get(place.offer) else 0)
}

proof fn one_more_market(places: [Place], market: Int, amount: fn(Place) -> Int) {
  claim places.filter(place => place.market < market + 1).sum(amount)
    == places.filter(place => place.market < market).sum(amount)
      + on_market(places, market).sum(amount)
}

proof fn markets_add_up(rival: Basket, empty: Basket, places: [Place], count: Int) {
  require is_rival(rival, empty), are_open_offers(places, empty), 0 <= count <= rival.portions.size
  decreases count

  spec done = places.filter(place => place.market < count)
  claim held_in(rival, done) == rival.portions[..count].sum(portion => portion.shares)
  claim score_in(rival, done)
    == rival.portions[..count].sum(portion => portion_score(portion, rival.order))

  if count > 0 {
    markets_add_up(rival, empty, places, count - 1)
    market_adds_up(rival, empty, places, count - 1)
    one_more_market(places, count - 1, place => held(rival, place))
    one_more_market(places, count - 1, place => fill_score(rival, place))
  }
}

proof fn scores_add_up(rival: Basket) {
  claim basket_score(rival)
    == rival.portions.sum(portion => portion_score(portion, rival.order) + portion.fee.units)
}

proof fn rival_adds_up(rival: Basket, empty: Basket, places: [Place]) {
  require is_rival(rival, empty), are_open_offers(places, empty)
  claim held_in(rival, places) == rival.shares and score_in(rival, places) <= basket_score(rival)

  markets_add_up(rival, empty, places, rival.portions.size)
  scores_add_up(rival)
}

proof fn rivals_add_up(empty: Basket, places: [Place]) {
  require are_open_offers(places, empty)
  claim every rival: Basket {
    if is_rival(rival, empty) {
      held_in(rival, places) == rival.shares and every place in places {
        held(rival, place) == 0 or empty.can_add(place, held(rival, place))
      }
    }
  } by {
    rival_adds_up(rival, empty, places)
    prove every place in places {
      held(rival, place) == 0 or empty.can_add(place, held(rival, place))
    } by {
      rival_fits(rival, empty, place)
    }
  }
}

spec fn last_share_score(basket: Basket, places: [Place]) -> Int {
  last = places.last() else return 0
  share_score_at(basket, last)
}

// This is for a budget, where a share's score is its price. On the offers so far, no rival has more
// than `total` shares, nor any that were cheaper than ours: it would have spent at least `spent`,
// if it made up the difference at the latest price.
spec fn outbuys_all(empty: Basket, done: [Place], total: Int, spent: Int) -> Bool {
  per_share = last_share_score(empty, done)
  every rival: Basket {
    if is_rival(rival, empty) {
      lead = total - held_in(rival, done)
      lead >= 0 and spent <= score_in(rival, done) + lead * per_share
    }
  }
}

// That stays true if we take all that we can of the next offer, or until the cash runs out.
proof fn keeps_outbuying(
  empty: Basket,
  places: [Place],
  at: Int,
  total: Int,
  spent: Int,
  shares: Int,
) {
  require are_open_offers(places, empty), 0 <= at < places.size, shares >= 0
  require outbuys_all(empty, places[..at], total, spent)

  spec per_share = share_score_at(empty, places[at])

  require empty.order.goal is :budget(budget)
    and (empty.cash_left(budget).units - spent - shares * per_share < per_share or every most: Int {
      if empty.can_add(places[at], most) { most <= shares }
    })

  claim outbuys_all(empty, places[..at + 1], total + shares, spent + shares * per_share)

  prove every rival: Basket {
    if is_rival(rival, empty) {
      lead = total + shares - held_in(rival, places[..at + 1])
      lead >= 0
        and spent + shares * per_share <= score_in(rival, places[..at + 1]) + lead * per_share
    }
  } by {
    rival_fits(rival, empty, places[at])
    rival_adds_up(rival, empty, places)
    prove every place in places { fill_score(rival, place) >= 0 }
    prove spent
      <= score_in(rival, places[..at]) + (total - held_in(rival, places[..at])) * per_share
  }
}
