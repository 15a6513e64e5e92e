// Why no choice of pieces has a lower score than the table says.
part of knapsack

// The lowest score of exactly this many shares, from any of these pieces and any of those in the
// earlier groups. A group's fee counts if its pieces are used. The loose pieces' fee doesn't yet.
spec fn least(groups: [Group], pieces: [Piece], shares: Int) -> Int {
  decreases (groups.size, pieces.size)

  if pieces.last() is some(piece) {
    others = pieces[..pieces.size - 1]
    with_piece = least(groups, others, shares - piece.shares) + piece.score
    return min(least(groups, others, shares), with_piece)
  }

  group = groups.last() else return if shares == 0 { 0 } else { out_of_reach }
  earlier = groups[..groups.size - 1]
  min(least(earlier, [], shares), least(earlier, group.pieces, shares) + group.fee)
}

// No score is negative, and every piece is a multiple of the stride.
spec fn fit_stride(groups: [Group], pieces: [Piece], stride: Int) -> Bool {
  (every piece in pieces {
    piece.score >= 0 and stride > 0 and piece.shares % stride == 0
  })
    and every group in groups {
      group.fee >= 0 and every piece in group.pieces {
        piece.score >= 0 and stride > 0 and piece.shares % stride == 0
      }
    }
}

// A number of shares that has no cell can't be made up.
proof fn has_a_cell(groups: [Group], pieces: [Piece], stride: Int, shares: Int) {
  require stride > 0, fit_stride(groups, pieces, stride)
  decreases (groups.size, pieces.size)
  claim least(groups, pieces, shares) >= out_of_reach or (shares >= 0 and shares % stride == 0)

  if pieces.last() is some(piece) {
    has_a_cell(groups, pieces[..pieces.size - 1], stride, shares)
    has_a_cell(groups, pieces[..pieces.size - 1], stride, shares - piece.shares)
  } else if groups.last() is some(group) {
    has_a_cell(groups[..groups.size - 1], [], stride, shares)
    has_a_cell(groups[..groups.size - 1], group.pieces, stride, shares)
  }
}

// No cell's score is above the lowest that its shares can have.
spec fn are_lowest(scores: [Int], groups: [Group], pieces: [Piece], stride: Int) -> Bool {
  every cell, score in scores {
    score <= out_of_reach and score <= least(groups, pieces, cell * stride)
  }
}

spec fn is_relaxed(scores: [Int], was: [Int], from: [Int], cells: Int, extra: Int) -> Bool {
  scores.size == was.size and every cell, score in scores {
    score <= was[cell]
      and (cell < cells or (from.get(cell - cells) is some(start) and score <= start + extra))
  }
}

proof fn piece_is_added(
  scores: [Int],
  was: [Int],
  groups: [Group],
  pieces: [Piece],
  at: Int,
  stride: Int,
) {
  require stride > 0, fit_stride(groups, pieces, stride), 0 <= at < pieces.size
  require are_lowest(was, groups, pieces[..at], stride)
  require is_relaxed(scores, was, was, pieces[at].shares / stride, pieces[at].score)
  claim are_lowest(scores, groups, pieces[..at + 1], stride)

  piece = pieces[at]
  prove every cell, score in scores { score <= least(groups, pieces[..at + 1], cell * stride) } by {
    has_a_cell(groups, pieces[..at], stride, cell * stride - piece.shares)
  }
}

spec fn Knapsack.is_table(self, scores: [Int]) -> Bool {
  scores.size == @cells and are_lowest(scores, @groups, [], @stride)
}

// This cell is as good as any rival that the pieces can match.
spec fn Knapsack.is_best_cell(self, scores: [Int], cell: Int, empty: Basket) -> Bool {
  shares = cell * @stride
  surcharge = if empty.order.is_sale() { sale_surcharge * shares } else { 0 }
  outlay = (scores.get(cell) else 0) - surcharge + empty.order.commission_on(shares)
  every rival: Basket {
    if is_rival(rival, empty) and @can_match(rival) {
      empty.order.is_as_good(shares, outlay, rival.shares, rival.outlay.units)
    }
  }
}

// A rival's own cell brings in at least as much as the rival does, so the best cell beats it too.
proof fn sale_cell_wins(table: Knapsack, scores: [Int], empty: Basket, proceeds: [Int], cell: Int) {
  require empty.order.is_sale(),
    table.is_table(scores),
    0 <= cell < scores.size,
    proceeds.size == scores.size
  require every other, cash in proceeds {
    commission = if other > 0 { empty.commission_due().units } else { 0 }
    cash
        == sale_surcharge * (other * table.stride) - scores[other] - commission - empty.outlay.units
      and empty.order.is_as_good(cell, -proceeds[cell], other, -cash)
  }

  claim table.is_best_cell(scores, cell, empty)

  prove every rival: Basket {
    if is_rival(rival, empty) and table.can_match(rival) {
      empty.order.is_as_good(cell * table.stride, -proceeds[cell], rival.shares, rival.outlay.units)
    }
  } by {
    has_a_cell(table.groups, [], table.stride, rival.shares)
    own_cell = rival.shares / table.stride
    prove proceeds[own_cell] >= -rival.outlay.units
  }
}

// The last cell that the cash can pay for is as good as any rival that the pieces can match.
proof fn last_cell_wins(table: Knapsack, scores: [Int], cash: Int, cell: Int) {
  require scores.size == table.cells, are_lowest(scores, table.groups, [], table.stride)
  require 0 <= cell < scores.size, every later in cell + 1..scores.size { scores[later] > cash }
  claim every rival: Basket {
    if table.can_match(rival) and basket_score(rival) <= cash {
      rival.shares < cell * table.stride
        or (rival.shares == cell * table.stride and basket_score(rival) >= scores[cell])
    }
  } by {
    has_a_cell(table.groups, [], table.stride, rival.shares)
    own_cell = rival.shares / table.stride
    prove scores[own_cell] <= basket_score(rival)
  }
}

// The pieces still fit when more are added, if the stride becomes one that divides their step too.
proof fn stride_is_narrowed(
  groups: [Group],
  pieces: [Piece],
  stride: Int,
  added: [Piece],
  step: Int,
  narrower: Int,
) {
  require fit_stride(groups, pieces, stride), fit_stride([], added, step)
  require narrower > 0, stride % narrower == 0, step % narrower == 0
  claim fit_stride(groups, pieces + added, narrower)
}
