import random
import ./helpers { black, numbers, stock_of, tenths }
import ./leftovers { Rescue, uncontested }
import ./pieces { Color, Kind, usual_clearance }
import ./stock { Stock }

// A crowded yard in two colors, partway through the afternoon. Its sizes are `step` tenths apart.
fn random_yard(edit rng: random.Rng, step: Int = 5) -> Yard {
  var stock = Stock()
  for (kind, smallest) in [(Kind.tank, 4500), (Kind.lid, 4480)] {
    for number in 0..2 + rng.below(10) {
      size = tenths(smallest + rng.below(10) * step)
      piece = Piece { number, color: Color.all[rng.below(2)], size }
      stock.add(kind, piece)
      if rng.below(10) == 0 { stock.set_aside(kind, piece) }
    }
  }

  percent_on_order = each(0, 20, 60)
  for tank in copy stock.tanks {
    if rng.below(100) < percent_on_order { stock.set_on_order(tank, true) }
  }

  var yard = Yard.matched(stock)
  for _ in 0..rng.below(10) {
    pair = yard.suggested.get(rng.below(4)) else continue
    yard.apply(if rng.below(4) == 0 { :confirm(pair) } else { :reject(pair) })
  }

  yard
}

test "any lid in a rescue range rescues one tank of its color, and costs no tank its lid" (
  seed: u32,
) {
  var rng = random.new(seed)
  before = random_yard(edit rng)
  waiting = leftovers(before, :tank)
  for tank in waiting {
    range = rescue(tank, usual_clearance) else panic("it can be rescued")
    for size in range.smallest.units..=range.largest.units by 5 {
      var after = copy before
      after.apply(:add(:lid, Piece { number: 99, color: tank.color, size: tenths(size) }))
      still = leftovers(after, :tank)
      expect still.all(other => waiting.has(other))
      expect waiting.filter(other => not still.has(other)).map(it => it.color) == [tank.color]
    }
  }
}

test "a size that's shown with no warning rescues that very tank, or one that's just like it" (
  seed: u32,
) {
  var rng = random.new(seed)
  before = random_yard(edit rng, step: [1, 5, 13][rng.below(3)])
  waiting = leftovers(before, :tank)
  for tank in waiting {
    range = rescue(tank, usual_clearance) else panic("it can be rescued")
    sure = uncontested(before, tank)
    if before.stock.on_order.is_empty() or before.stock.is_on_order(tank) {
      expect sure?.largest == range.largest
    }

    Rescue { smallest, largest } = sure else continue
    expect range.smallest <= smallest <= largest <= range.largest
    for size in smallest.units..=largest.units {
      var after = copy before
      after.apply(:add(:lid, Piece { number: 99, color: tank.color, size: tenths(size) }))
      rescued = waiting.filter(other => after.pair_of(:tank, other) is not none)
      expect rescued.map(it => (it.color, it.size)) == [(tank.color, tank.size)]
      expect before.stock.is_on_order(rescued[0]) == before.stock.is_on_order(tank)
    }
  }
}

test "a rescue lid that suits two leftover tanks goes to the one that it fits better" {
  var yard = Yard.matched(stock_of([451.0, 450.0], []))
  yard.apply(:add(:lid, black(1, 448.0)))
  expect numbers(yard.suggested) == [(2, 1)]
}

test "a rescue lid may free a lid for another leftover tank, if the fits are then more even" {
  var stock = stock_of([451.0, 450.0, 451.5], [449.5])
  stock.reject(Pair { tank: black(1, 451.0), lid: black(1, 449.5) })
  var yard = Yard.matched(stock)
  expect numbers(yard.suggested) == [(2, 1)]

  // This is in the range of tank 1, and not in that of tank 3.
  yard.apply(:add(:lid, black(2, 448.0)))
  expect numbers(yard.suggested) == [(2, 2), (3, 1)]
}

test "a lid that suits a tank on order may rescue one that isn't, and that it doesn't suit" {
  var yard = Yard.matched(stock_of([450.0, 450.5, 451.0], [449.0]))
  yard.apply(:set_on_order(black(3, 451.0), true))
  expect uncontested(yard, black(2, 450.5)) is none

  // This is in the range of tank 2, and not in that of tank 1.
  yard.apply(:add(:lid, black(2, 450.0)))
  expect numbers(yard.suggested) == [(1, 1), (3, 2)]
}

test "a lid that he rejected and removed is no rescue when it's entered again" {
  var yard = Yard.matched(stock_of([450.0], [449.0]))
  pair = copy yard.suggested[0]
  yard.apply(:reject(pair))
  yard.apply(:remove(:lid, pair.lid))
  yard.apply(:add(:lid, pair.lid))
  expect leftovers(yard, :tank) == [pair.tank]
}
