import ./helpers { black, green, stock_of }

const first = Pair { tank: black(1, 450.0), lid: black(1, 449.0) }
const second = Pair { tank: black(2, 451.0), lid: black(2, 448.5) }

fn two_of_each() -> Stock { stock_of([450.0, 451.0], [449.0, 448.5]) }

test "a number can't be used twice, even in another color" {
  var stock = two_of_each()
  expect stock.add(:tank, green(2, 600.0)) fails Refusal.number_taken
  expect stock.correct(:lid, first.lid, black(2, 449.0)) fails Refusal.number_taken
  expect stock == two_of_each()
}

test "a fitted piece can't be changed, removed or offered until its pair is taken apart" {
  var stock = two_of_each()
  stock.confirm(first)
  expect stock.remove(:tank, first.tank) fails Refusal.is_fitted
  expect stock.correct(:lid, first.lid, green(1, 449.0)) fails Refusal.is_fitted
  expect stock.set_aside(:lid, first.lid) fails Refusal.is_fitted
  expect not stock.allows(Pair { tank: second.tank, lid: first.lid })
  stock.take_apart(first)
  expect stock == two_of_each()
}

test "a rejection follows a piece that's renumbered and measured again" {
  var stock = two_of_each()
  stock.reject(first)
  stock.correct(:lid, first.lid, black(7, 448.8))
  expect not stock.allows(Pair { tank: first.tank, lid: black(7, 448.8) })
  expect stock.allows(Pair { tank: second.tank, lid: black(7, 448.8) })
}

test "a rejection holds for a piece that's entered again, but not for another with its number" {
  var stock = two_of_each()
  stock.reject(first)
  stock.remove(:lid, first.lid)
  lid = each(first.lid, black(1, 448.0))
  stock.add(:lid, lid)
  expect stock.allows(Pair { tank: first.tank, lid }) == (lid != first.lid)
}

test "shipping takes the fitted pairs, and keeps the rest with their rejections and misses" {
  var stock = two_of_each()
  stock.reject(second)
  stock.reject(Pair { tank: first.tank, lid: second.lid })
  stock.confirm(first)
  stock.ship()
  misses: List<Miss> = [
    Miss { piece: second.id(:tank), partner: 2 },
    Miss { piece: second.id(:lid), partner: 2 },
    Miss { piece: second.id(:lid), partner: 1, has_shipped: true },
  ]

  expect stock == Stock { tanks: [second.tank], lids: [second.lid], rejected: [second], misses }
}

test "a piece that's given its right number leaves no rejection behind for the wrong one's owner" {
  var stock = two_of_each()
  stock.reject(first)
  kind = each(Kind.tank, Kind.lid)
  stock.correct(kind, first.piece(kind), Piece { ..first.piece(kind), number: 7 })
  stock.add(kind, first.piece(kind))
  expect stock.allows(first)
}

test "a rejection outlasts the shipping of another piece that had the same number" {
  var stock = two_of_each()
  stock.reject(first)
  kind = each(Kind.tank, Kind.lid)
  stock.remove(kind, first.piece(kind))

  other = Pair { tank: green(7, 600.0), lid: green(7, 599.0) }
  shipped = other.corrected(kind, other.piece(kind), Piece { ..other.piece(kind), number: 1 })
  for its_kind in Kind.all { stock.add(its_kind, shipped.piece(its_kind)) }
  stock.confirm(shipped)
  stock.ship()

  stock.add(kind, first.piece(kind))
  expect not stock.allows(first)
}

test "a miss with a shipped piece has nothing to do with a new one that's just like it" {
  var stock = two_of_each()
  stock.reject(Pair { tank: first.tank, lid: second.lid })
  stock.confirm(first)
  stock.ship()
  stock.add(:tank, first.tank)
  stock.reject(Pair { tank: first.tank, lid: second.lid })
  expect stock.is_aside(:lid, second.lid)
  stock.correct(:tank, first.tank, black(7, 450.0))
  expect stock.misses_of(:lid, second.lid).map(miss => miss.partner) == [1, 7]
  stock.remove(:tank, black(7, 450.0))
  expect stock.misses_of(:lid, second.lid).map(miss => miss.partner) == [1]
}

test "a new size clears a partner, but the same size, a new number or a new color doesn't" {
  var stock = two_of_each()
  stock.reject(first)
  stock.reject(Pair { tank: first.tank, lid: second.lid })
  stock.set_aside(:lid, first.lid)
  stock.bring_back(:lid, first.lid)
  stock.correct(:lid, first.lid, green(7, 449.0))
  expect stock.is_aside(:tank, first.tank)
  stock.correct(:lid, green(7, 449.0), green(7, 448.9))
  expect stock.misses_of(:tank, first.tank).map(miss => miss.partner) == [2]
  expect not stock.is_aside(:tank, first.tank)
}

test "a partner that he set aside by hand loses its miss, and stays aside" {
  var stock = two_of_each()
  stock.reject(first)
  stock.set_aside(:tank, first.tank)
  stock.remove(:lid, first.lid)
  expect stock.misses.is_empty() and stock.is_aside(:tank, first.tank)
}

test "a tank's order follows it through a correction, going aside and being fitted" {
  var stock = two_of_each()
  stock.set_on_order(first.tank, true)
  stock.correct(:tank, first.tank, green(7, 450.5))
  stock.add(:tank, first.tank)
  expect stock.is_on_order(green(7, 450.5)) and not stock.is_on_order(first.tank)
  stock.set_aside(:tank, green(7, 450.5))
  stock.bring_back(:tank, green(7, 450.5))
  pair = Pair { ..first, tank: black(7, 450.5) }
  stock.correct(:tank, green(7, 450.5), pair.tank)
  stock.confirm(pair)
  stock.take_apart(pair)
  expect stock.on_order == [7]
}

test "an order goes with a tank that's removed or shipped, and not with a lid of its number" {
  var stock = two_of_each()
  for pair in [first, second] { stock.set_on_order(pair.tank, true) }
  stock.correct(:lid, second.lid, black(7, 448.5))
  stock.correct(:lid, first.lid, black(2, 449.0))
  stock.confirm(Pair { ..first, lid: black(2, 449.0) })
  stock.ship()
  stock.add(:lid, second.lid)
  stock.remove(:lid, second.lid)
  expect stock.on_order == [2]
  stock.remove(:tank, second.tank)
  for pair in [first, second] { stock.add(:tank, pair.tank) }
  expect stock.on_order.is_empty()
}

test "a tank that's fitted or aside can be put on order, but not twice, and one that's gone can't" {
  var stock = two_of_each()
  stock.confirm(first)
  stock.set_aside(:tank, second.tank)
  tank = each(first.tank, second.tank)
  for is_on_order in [true, false] {
    stock.set_on_order(tank, is_on_order)
    expect stock.is_on_order(tank) == is_on_order
    expect stock.set_on_order(tank, is_on_order) fails Refusal.out_of_date
  }

  expect stock.set_on_order(green(1, 450.0), true) fails Refusal.out_of_date
}
