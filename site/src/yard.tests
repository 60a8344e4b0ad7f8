import ./helpers { numbers, stock_of }

// Any of the lids fits tank 1 or 2, and only lid 3 fits tank 3.
fn three_of_each() -> Yard {
  Yard.matched(stock_of([450.0, 450.4, 452.4], [448.0, 448.5, 449.5]))
}

fn Yard.offered(self) -> Pair { @instruction() else panic("nothing is on offer") }

test "a pair that fits is done with, and the next tank comes up" {
  var yard = three_of_each()
  yard.apply(:confirm(yard.offered()))
  expect numbers(yard.stock.fitted) == [(1, 1)] and numbers(yard.suggested) == [(2, 2), (3, 3)]
  expect yard.offered().tank.number == 2
}

test "after a rejection the rest are rematched, and he stays at the same tank" {
  var yard = three_of_each()
  yard.skip()
  yard.apply(:reject(yard.offered()))
  expect numbers(yard.suggested) == [(1, 2), (2, 1), (3, 3)]
  expect yard.offered().tank.number == 2
}

test "a confirmed pair isn't broken up, even to save another tank or for a new clearance" {
  var yard = three_of_each()
  yard.apply(:confirm(yard.offered()))
  yard.apply(:reject(yard.offered()))
  expect numbers(yard.suggested) == [(2, 3)]
  yard.apply(:set_clearance(Clearance { tightest: 0.0, loosest: 0.1 }))
  expect numbers(yard.stock.fitted) == [(1, 1)] and yard.instruction() is none
}

test "a pair can't be answered twice" {
  var yard = three_of_each()
  pair = yard.offered()
  yard.apply(each(Change.confirm(pair), Change.reject(pair)))
  expect yard.apply(each(Change.confirm(pair), Change.reject(pair))) fails Refusal.out_of_date
}

test "a skipped tank comes up again at the end" {
  var yard = three_of_each()
  yard.skip()
  for _ in 0..3 { yard.apply(:confirm(yard.offered())) }
  expect yard.stock.fitted.map(pair => pair.tank.number) == [2, 3, 1]
}

test "after shipping he starts again from the lowest tank" {
  var yard = three_of_each()
  yard.skip()
  yard.apply(:confirm(yard.offered()))
  yard.apply(:ship)
  expect yard.offered().tank.number == 1
}

test "the rest are rematched without a piece that's aside, and with it once it's back" {
  var yard = three_of_each()
  lid = yard.offered().lid
  yard.apply(:set_aside(:lid, lid))
  expect numbers(yard.suggested) == [(1, 2), (2, 3)] and yard.stock.rejected.is_empty()
  expect yard.apply(:set_aside(:lid, lid)) fails Refusal.out_of_date
  yard.apply(:same_size(:lid, lid))
  expect yard == three_of_each()
  expect yard.apply(:same_size(:lid, lid)) fails Refusal.out_of_date
}
