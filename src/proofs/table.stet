// Why no choice of pieces costs less than the table says.
part of knapsack

// The least that exactly this many shares cost, from any of these pieces and any of those in the
// earlier groups. A group's fee is paid if its pieces are used. The loose pieces' fee isn't yet.
spec fn least(groups: [Group], pieces: [Piece], shares: Int) -> Int {
  decreases (groups.size, pieces.size)

  if pieces.last() is some(piece) {
    others = pieces[..pieces.size - 1]
    with_piece = least(groups, others, shares - piece.shares) + piece.cost
    return min(least(groups, others, shares), with_piece)
  }

  group = groups.last() else return if shares == 0 { 0 } else { out_of_reach }
  earlier = groups[..groups.size - 1]
  min(least(earlier, [], shares), least(earlier, group.pieces, shares) + group.fee)
}

// No cost is negative, and every piece is a multiple of the stride.
spec fn fit_stride(groups: [Group], pieces: [Piece], stride: Int) -> Bool {
  (every piece in pieces {
    piece.cost >= 0 and stride > 0 and piece.shares % stride == 0
  })
    and every group in groups {
      group.fee >= 0 and every piece in group.pieces {
        piece.cost >= 0 and stride > 0 and piece.shares % stride == 0
      }
    }
}

// A number of shares that has no cell can't be bought.
proof fn has_a_cell(groups: [Group], pieces: [Piece], stride: Int, shares: Int) {
  require stride > 0, fit_stride(groups, pieces, stride)
  decreases (groups.size, pieces.size)
  claim least(groups, pieces, shares) >= out_of_reach or (shares >= 0 and shares % stride == 0)

  if pieces.last() is some(piece) {
    has_a_cell(groups, pieces[..pieces.size - 1], stride, shares)
    has_a_cell(groups, pieces[..pieces.size - 1], stride, shares - piece.shares)
  } else if groups.last() is some(group) {
    has_a_cell(groups[..groups.size - 1], [], stride, shares)
    has_a_cell(groups[..groups.size - 1], group.pieces, stride, shares)
  }
}

// No cell's cost is above the least that its shares can be had for.
spec fn are_lowest(costs: [Int], groups: [Group], pieces: [Piece], stride: Int) -> Bool {
  every cell, cost in costs {
    cost <= out_of_reach and cost <= least(groups, pieces, cell * stride)
  }
}

spec fn is_relaxed(costs: [Int], was: [Int], from: [Int], cells: Int, extra: Int) -> Bool {
  costs.size == was.size and every cell, cost in costs {
    cost <= was[cell]
      and (cell < cells or (from.get(cell - cells) is some(start) and cost <= start + extra))
  }
}

proof fn piece_is_added(
  costs: [Int],
  was: [Int],
  groups: [Group],
  pieces: [Piece],
  at: Int,
  stride: Int,
) {
  require stride > 0, fit_stride(groups, pieces, stride), 0 <= at < pieces.size
  require are_lowest(was, groups, pieces[..at], stride)
  require is_relaxed(costs, was, was, pieces[at].shares / stride, pieces[at].cost)
  claim are_lowest(costs, groups, pieces[..at + 1], stride)

  piece = pieces[at]
  prove every cell, cost in costs { cost <= least(groups, pieces[..at + 1], cell * stride) } by {
    has_a_cell(groups, pieces[..at], stride, cell * stride - piece.shares)
  }
}

spec fn Knapsack.is_table(self, costs: [Int]) -> Bool {
  costs.size == @cells and are_lowest(costs, @groups, [], @stride)
}

// This cell is as good as any rival that the pieces can match.
spec fn Knapsack.is_best_cell(self, costs: [Int], cell: Int, empty: Basket) -> Bool {
  shares = cell * @stride
  surcharge = if empty.order.is_sale() { sale_surcharge * shares } else { 0 }
  outlay = (costs.get(cell) else 0) - surcharge + empty.order.commission_on(shares)
  every rival: Basket {
    if is_rival(rival, empty) and @can_match(rival) {
      empty.order.is_as_good(shares, outlay, rival.shares, rival.outlay.units)
    }
  }
}

// A rival's own cell brings in at least as much as the rival does, so the best cell beats it too.
proof fn sale_cell_wins(table: Knapsack, costs: [Int], empty: Basket, proceeds: [Int], cell: Int) {
  require empty.order.is_sale(),
    table.is_table(costs),
    0 <= cell < costs.size,
    proceeds.size == costs.size
  require every other, cash in proceeds {
    commission = if other > 0 { empty.commission_due().units } else { 0 }
    cash == sale_surcharge * (other * table.stride) - costs[other] - commission - empty.outlay.units
      and empty.order.is_as_good(cell, -proceeds[cell], other, -cash)
  }

  claim table.is_best_cell(costs, cell, empty)

  prove every rival: Basket {
    if is_rival(rival, empty) and table.can_match(rival) {
      empty.order.is_as_good(cell * table.stride, -proceeds[cell], rival.shares, rival.outlay.units)
    }
  } by {
    has_a_cell(table.groups, [], table.stride, rival.shares)
    own_cell = rival.shares / table.stride
    prove proceeds[own_cell] >= -rival.outlay.units
  }
}

// The last cell that the cash can pay for is as good as any rival that the pieces can match.
proof fn last_cell_wins(table: Knapsack, costs: [Int], cash: Int, cell: Int) {
  require costs.size == table.cells, are_lowest(costs, table.groups, [], table.stride)
  require 0 <= cell < costs.size, every later in cell + 1..costs.size { costs[later] > cash }
  claim every rival: Basket {
    if table.can_match(rival) and charged(rival) <= cash {
      rival.shares < cell * table.stride
        or (rival.shares == cell * table.stride and charged(rival) >= costs[cell])
    }
  } by {
    has_a_cell(table.groups, [], table.stride, rival.shares)
    own_cell = rival.shares / table.stride
    prove costs[own_cell] <= charged(rival)
  }
}

// The pieces still fit when more are added, if the stride becomes one that divides their step too.
proof fn stride_is_narrowed(
  groups: [Group],
  pieces: [Piece],
  stride: Int,
  added: [Piece],
  step: Int,
  narrower: Int,
) {
  require fit_stride(groups, pieces, stride), fit_stride([], added, step)
  require narrower > 0, stride % narrower == 0, step % narrower == 0
  claim fit_stride(groups, pieces + added, narrower)
}
