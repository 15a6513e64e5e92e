// Why cutting the offers into pieces loses no split that matters.
//
// A rival may take shares that have no piece, since only a market's best `reach` divisible shares
// get one. But then it has left at least as many better ones, which can take their place.
part of knapsack

// Some of these pieces come to exactly this many shares, for at most this score.
spec fn can_make(pieces: [Piece], shares: Int, score: Int) -> Bool {
  piece = pieces.last() else return shares == 0 and score >= 0
  others = pieces[..pieces.size - 1]
  can_make(others, shares, score) or can_make(others, shares - piece.shares, score - piece.score)
}

proof fn can_make_with_more(pieces: [Piece], shares: Int, score: Int, more: Int) {
  require score <= more
  claim if can_make(pieces, shares, score) { can_make(pieces, shares, more) }

  if pieces.last() is some(piece) {
    others = pieces[..pieces.size - 1]
    can_make_with_more(others, shares, score, more)
    can_make_with_more(others, shares - piece.shares, score - piece.score, more - piece.score)
  }
}

// What two lists of pieces can each make, they can make together.
proof fn can_make_both(
  first: [Piece],
  first_shares: Int,
  first_score: Int,
  second: [Piece],
  shares: Int,
  score: Int,
) {
  require can_make(first, first_shares, first_score)
  claim if can_make(second, shares, score) {
    can_make(first + second, first_shares + shares, first_score + score)
  }

  if second.last() is some(piece) {
    others = second[..second.size - 1]
    can_make_both(first, first_shares, first_score, others, shares, score)
    can_make_both(
      first,
      first_shares,
      first_score,
      others,
      shares - piece.shares,
      score - piece.score,
    )
  } else if score >= 0 {
    can_make_with_more(first, first_shares, first_score, first_score + score)
  }
}

// The pieces can make up any number of steps, up to this many shares, at this score for each.
spec fn is_cut(pieces: [Piece], shares: Int, step: Int, per_share: Int) -> Bool {
  can_make(pieces, 0, 0) and every part in 1..shares + 1 {
    step > 0 and (part % step != 0 or can_make(pieces, part, part * per_share))
  }
}

proof fn piece_is_cut(pieces: [Piece], piece: Piece, shares: Int, step: Int, per_share: Int) {
  require step > 0, shares >= 0, shares % step == 0, is_cut(pieces, shares, step, per_share)
  require piece.shares % step == 0,
    piece.shares <= shares + step,
    piece.score == per_share * piece.shares
  claim is_cut(pieces + [piece], shares + piece.shares, step, per_share)
}

spec fn is_whole(basket: Basket, place: Place) -> Bool {
  basket.markets.get(place.market) is some(market)
    and market.offers.get(place.offer) is some(offer)
    and offer.whole
}

spec fn divisible_in(rival: Basket, places: [Place]) -> Int {
  places.sum(place => if is_whole(rival, place) { 0 } else { held(rival, place) })
}

// The pieces can make what the rival takes from the offers so far, for no more than its score. They
// can add any lots of the divisible shares that it left, for no more than the latest share's score.
spec fn can_follow(
  pieces: [Piece],
  rival: Basket,
  done: [Place],
  divisible: Int,
  lot: Int,
) -> Bool {
  spare = divisible - divisible_in(rival, done)
  lot > 0 and spare >= 0 and spare % lot == 0 and every extra in 0..spare + 1 {
    if extra % lot == 0 {
      can_make(
        pieces,
        held_in(rival, done) + extra,
        score_in(rival, done) + extra * last_share_score(rival, done),
      )
    }
  }
}

spec fn follows_all(
  pieces: [Piece],
  empty: Basket,
  reach: Int,
  done: [Place],
  divisible: Int,
  lot: Int,
) -> Bool {
  every rival: Basket {
    if is_rival(rival, empty) and rival.shares <= reach {
      can_follow(pieces, rival, done, divisible, lot)
    }
  }
}

// `added` is the pieces of all the room that this offer has, which is `shares`.
spec fn is_offer_cut(
  added: [Piece],
  empty: Basket,
  place: Place,
  wanted: Int,
  shares: Int,
  lot: Int,
) -> Bool {
  (shares == 0 or empty.can_add(place, shares))
    and (every most: Int {
      if most <= wanted and empty.can_add(place, most) { most <= shares }
    })
    and is_cut(
      added,
      shares,
      if is_whole(empty, place) { shares } else { lot },
      share_score_at(empty, place),
    )
}

// One more offer's pieces keep up with one rival. Of the shares that have to be made up, `part`
// come from this offer, and the rest from earlier ones that the rival left.
proof fn follows_offer(
  pieces: [Piece],
  added: [Piece],
  rival: Basket,
  empty: Basket,
  done: [Place],
  place: Place,
  reach: Int,
  divisible: Int,
  shares: Int,
  lot: Int,
) {
  require is_rival(rival, empty), can_follow(pieces, rival, done, divisible, lot)
  require empty.markets.get(place.market) is some(market) and market.lot == lot
  require last_share_score(rival, done) <= share_score_at(empty, place),
    held_in(rival, done) + held(rival, place) <= reach

  spec whole = is_whole(empty, place)

  require is_offer_cut(
    added,
    empty,
    place,
    if whole { reach } else { reach - divisible },
    shares,
    lot,
  )

  claim can_follow(
    pieces + added,
    rival,
    done + [place],
    if whole { divisible } else { divisible + shares },
    lot,
  )

  rival_fits(rival, empty, place)
  taken = held(rival, place)
  per_share = share_score_at(empty, place)
  spare = divisible - divisible_in(rival, done)
  prove taken % lot == 0 and shares % lot == 0 and shares >= 0
  prove if not whole and taken > spare { empty.can_add(place, taken - spare) }

  now_spare = if whole { spare } else { spare + shares - taken }
  prove now_spare >= 0 and now_spare % lot == 0
  prove every extra in 0..now_spare + 1 {
    if extra % lot == 0 {
      can_make(
        pieces + added,
        held_in(rival, done) + taken + extra,
        score_in(rival, done) + (taken + extra) * per_share,
      )
    }
  } by {
    part = if whole { taken } else { min(shares, taken + extra) }
    rest = taken + extra - part
    prove part % lot == 0
    earlier = held_in(rival, done) + rest
    score = score_in(rival, done) + rest * per_share
    can_make_with_more(
      pieces,
      earlier,
      score_in(rival, done) + rest * last_share_score(rival, done),
      score,
    )
    can_make_both(pieces, earlier, score, added, part, part * per_share)
  }

  prove held_in(rival, done + [place]) == held_in(rival, done) + taken
  prove score_in(rival, done + [place]) == score_in(rival, done) + taken * per_share
  prove last_share_score(rival, done + [place]) == per_share
}

// `follows_offer`, for every rival at once.
proof fn offer_is_cut(
  pieces: [Piece],
  added: [Piece],
  empty: Basket,
  places: [Place],
  market: Int,
  at: Int,
  reach: Int,
  divisible: Int,
  shares: Int,
) {
  spec here = on_market(places, market)

  require are_open_offers(places, empty), 0 <= market < empty.markets.size, 0 <= at < here.size

  spec lot = empty.markets[market].lot
  spec whole = is_whole(empty, here[at])

  require follows_all(pieces, empty, reach, here[..at], divisible, lot)
  require is_offer_cut(
    added,
    empty,
    here[at],
    if whole { reach } else { reach - divisible },
    shares,
    lot,
  )

  spec now_divisible = if whole { divisible } else { divisible + shares }
  claim follows_all(pieces + added, empty, reach, here[..at + 1], now_divisible, lot)

  // A market's own offers are best price first too, so the latest share's score never falls.
  prove every i in 0..here.size {
    every j in 0..i {
      share_score_at(empty, here[j]) <= share_score_at(empty, here[i])
    }
  }

  prove every rival: Basket {
    if is_rival(rival, empty) and rival.shares <= reach {
      can_follow(pieces + added, rival, here[..at + 1], now_divisible, lot)
    }
  } by {
    market_adds_up(rival, empty, places, market)
    prove rival.portions[market].shares <= rival.shares
    follows_offer(pieces, added, rival, empty, here[..at], here[at], reach, divisible, shares, lot)
  }
}

// The groups can match what any rival within reach trades on the first `count` markets.
spec fn matches_all(groups: [Group], empty: Basket, reach: Int, count: Int) -> Bool {
  every rival: Basket {
    if is_rival(rival, empty) and rival.shares <= reach {
      0 <= count <= rival.portions.size
        and least(groups, [], rival.portions[..count].sum(portion => portion.shares))
          <= rival.portions[..count].sum(
            portion => portion_score(portion, rival.order) + portion.fee.units
          )
    }
  }
}

proof fn least_with_pieces(
  groups: [Group],
  earlier: Int,
  pieces: [Piece],
  shares: Int,
  score: Int,
) {
  claim if can_make(pieces, shares, score) {
    least(groups, pieces, earlier + shares) <= least(groups, [], earlier) + score
  }

  if pieces.last() is some(piece) {
    others = pieces[..pieces.size - 1]
    least_with_pieces(groups, earlier, others, shares, score)
    least_with_pieces(groups, earlier, others, shares - piece.shares, score - piece.score)
  }
}

// A rival that trades on this market pays its fee, and one that doesn't is matched without the
// group.
proof fn market_is_cut(
  groups: [Group],
  group: Group,
  empty: Basket,
  places: [Place],
  market: Int,
  reach: Int,
  divisible: Int,
) {
  require are_open_offers(places, empty), 0 <= market < empty.markets.size
  require matches_all(groups, empty, reach, market), group.fee <= empty.markets[market].fee.units
  require follows_all(
    group.pieces,
    empty,
    reach,
    on_market(places, market),
    divisible,
    empty.markets[market].lot,
  )

  spec now = if group.pieces.is_empty() { groups } else { groups + [group] }
  claim matches_all(now, empty, reach, market + 1)

  prove every rival: Basket {
    if is_rival(rival, empty) and rival.shares <= reach {
      least(now, [], rival.portions[..market + 1].sum(portion => portion.shares))
        <= rival.portions[..market + 1].sum(
          portion => portion_score(portion, rival.order) + portion.fee.units
        )
    }
  } by {
    market_adds_up(rival, empty, places, market)
    own = rival.portions[market]
    prove every fill in own.fills { fill.price.units * fill.shares >= 0 }
    earlier = rival.portions[..market].sum(portion => portion.shares)
    least_with_pieces(groups, earlier, group.pieces, own.shares, portion_score(own, rival.order))
    prove least(now, [], earlier + own.shares)
      <= least(groups, [], earlier) + portion_score(own, rival.order) + own.fee.units
  }
}

proof fn groups_match_all(groups: [Group], empty: Basket, reach: Int) {
  require matches_all(groups, empty, reach, empty.markets.size)
  claim every rival: Basket {
    if is_rival(rival, empty) and rival.shares <= reach {
      least(groups, [], rival.shares) <= basket_score(rival)
    }
  } by {
    scores_add_up(rival)
  }
}

// A share's score is at most the sale's surcharge and the top fee.
proof fn scores_are_in_reach() {
  claim every rival: Basket { basket_score(rival) < out_of_reach } by {
    prove every portion in rival.portions {
      portion_score(portion, rival.order) + portion.fee.units <= 30_000_000_001 * portion.shares
    } by {
      prove every fill in portion.fills {
        0 <= fill.price.units * fill.shares <= 20_000_000_000 * fill.shares
      }

      prove 0 <= portion.subtotal.units <= 20_000_000_000 * portion.shares
    }

    prove basket_score(rival) <= 30_000_000_001 * rival.shares
  }
}
