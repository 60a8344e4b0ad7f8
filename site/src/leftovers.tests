import ./helpers { black, stock_of }
import ./pieces { usual_clearance }
import ./sample { sample_stock }

expect rescue(black(1, 450.0), usual_clearance) == Rescue { smallest: 447.0, largest: 449.5 }
expect rescue(black(1, 2.0), usual_clearance) == Rescue { smallest: 0.1, largest: 1.5 }
expect rescue(black(1, 0.5), usual_clearance) is none

test "a lid from either end of the range rescues each of the sample's leftover tanks" {
  var yard = Yard.matched(sample_stock)
  expect leftovers(yard, :tank).map(tank => tank.number) == [6, 11, 15]
  expect leftovers(yard, :lid).map(lid => lid.number) == [33, 34, 36]

  tank = each(leftovers(yard, :tank))
  range = rescue(tank, usual_clearance) else panic("it can be rescued")
  yard.apply(:add(:lid, Piece {
    number: 99,
    color: tank.color,
    size: each(range.smallest, range.largest),
  }))

  expect yard.suggested.size == 14 and not leftovers(yard, :tank).has(tank)
}

test "the nearest spare is the one that misses the clearance by least" {
  tank = black(1, 450.0)
  nearest = nearest_spare(Yard.matched(stock_of([450.0], [450.0, 446.8])), tank)
  expect nearest == some((black(2, 446.8), Flaw.too_small(0.2)))
  other = nearest_spare(Yard.matched(stock_of([450.0], [446.0, 450.0])), tank)
  expect other == some((black(2, 450.0), Flaw.too_big(0.5)))
  expect nearest_spare(Yard.matched(stock_of([450.0], [])), tank) is none
}

test "a spare that he rejected is named as such" {
  var yard = Yard.matched(stock_of([450.0], [449.6, 448.0]))
  yard.apply(:reject(yard.suggested[0]))
  expect nearest_spare(yard, black(1, 450.0)) == some((black(2, 448.0), Flaw.rejected))
}

test "a piece that's aside isn't left over or spare, and has no part in a card's advice" {
  var yard = Yard.matched(stock_of([451.0, 450.0], [440.0]))
  tank = black(1, 451.0)
  expect uncontested(yard, tank) == Rescue { smallest: 449.6, largest: 450.5 }
  expect nearest_spare(yard, tank) is not none
  yard.apply(:set_aside(:tank, black(2, 450.0)))
  yard.apply(:set_aside(:lid, black(1, 440.0)))
  expect leftovers(yard, :tank) == [tank] and leftovers(yard, :lid).is_empty()
  expect uncontested(yard, tank) == rescue(tank, usual_clearance)
  expect nearest_spare(yard, tank) is none
}
