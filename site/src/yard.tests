import random
import ./helpers { black, numbers, stock_of, tenths }

// Any of the lids fits tank 1 or 2, and only lid 3 fits tank 3.
fn three_of_each() -> Yard {
  Yard.matched(stock_of([450.0, 450.4, 452.4], [448.0, 448.5, 449.5]))
}

fn Yard.offered(self) -> Pair { @instruction() else panic("nothing is on offer") }

test "a pair that fits is done with, and the next tank comes up" {
  var yard = three_of_each()
  yard.apply(:confirm(yard.offered()))
  expect numbers(yard.stock.fitted) == [(1, 1)] and numbers(yard.suggested) == [(2, 2), (3, 3)]
  expect yard.offered().tank.number == 2
}

test "after a rejection the rest are rematched, and he stays at the same tank" {
  var yard = three_of_each()
  yard.skip()
  yard.apply(:reject(yard.offered()))
  expect numbers(yard.suggested) == [(1, 2), (2, 1), (3, 3)]
  expect yard.offered().tank.number == 2
}

test "a confirmed pair isn't broken up, even to save another tank or for a new clearance" {
  var yard = three_of_each()
  yard.apply(:confirm(yard.offered()))
  yard.apply(:reject(yard.offered()))
  expect numbers(yard.suggested) == [(2, 3)]
  yard.apply(:set_clearance(Clearance { tightest: 0.0, loosest: 0.1 }))
  expect numbers(yard.stock.fitted) == [(1, 1)] and yard.instruction() is none
}

test "a pair can't be answered twice" {
  var yard = three_of_each()
  pair = yard.offered()
  yard.apply(each(Change.confirm(pair), Change.reject(pair)))
  expect yard.apply(each(Change.confirm(pair), Change.reject(pair))) fails Refusal.out_of_date
}

test "a skipped tank comes up again at the end" {
  var yard = three_of_each()
  yard.skip()
  for _ in 0..3 { yard.apply(:confirm(yard.offered())) }
  expect yard.stock.fitted.map(pair => pair.tank.number) == [2, 3, 1]
}

test "after shipping he starts again from the lowest tank" {
  var yard = three_of_each()
  yard.skip()
  yard.apply(:confirm(yard.offered()))
  yard.apply(:ship)
  expect yard.offered().tank.number == 1
}

test "the rest are rematched without a piece that's aside, and with it once it's back" {
  var yard = three_of_each()
  lid = yard.offered().lid
  yard.apply(:set_aside(:lid, lid))
  expect numbers(yard.suggested) == [(1, 2), (2, 3)] and yard.stock.rejected.is_empty()
  expect yard.apply(:set_aside(:lid, lid)) fails Refusal.out_of_date
  yard.apply(:same_size(:lid, lid))
  expect yard == three_of_each()
  expect yard.apply(:same_size(:lid, lid)) fails Refusal.out_of_date
}

fn Yard.checking(self) -> Text {
  aside = @to_check() else return "nothing"
  "{aside.kind.name} {aside.piece.number}"
}

// They're entered and set aside out of order.
fn four_aside() -> Yard {
  var yard = Yard()
  for (kind, number) in [(Kind.lid, 10), (Kind.tank, 30), (Kind.lid, 2), (Kind.tank, 4)] {
    yard.apply(:add(kind, black(number, 450.0)))
    yard.apply(:set_aside(kind, black(number, 450.0)))
  }

  yard
}

test "Check gives the tanks and then the lids, by number, and goes round" {
  var yard = four_aside()
  for name in ["tank 4", "tank 30", "lid 2", "lid 10", "tank 4"] {
    expect yard.checking() == name
    yard.skip_check()
  }
}

test "a piece that's skipped on Check comes up after the rest" {
  var yard = four_aside(), checked = List<Text>()
  yard.skip_check()
  while yard.to_check() is some(aside) {
    checked.push(yard.checking())
    yard.apply(:same_size(aside.kind, aside.piece))
  }

  expect checked == ["tank 30", "lid 2", "lid 10", "tank 4"]
}

test "Check starts from the top when another piece goes aside" {
  var yard = four_aside()
  yard.skip_check()
  yard.apply(:add(:lid, black(7, 450.0)))
  expect yard.checking() == "tank 30"
  yard.apply(:set_aside(:lid, black(7, 450.0)))
  expect yard.checking() == "tank 4"
}

// The checksum comes from the matcher as it was before tanks could be on order. Many sizes are
// alike here, so it also holds the choice among plans that are equally good.
test "with nothing on order, the pairings are just what they always were" {
  var rng = random.new(1), checksum = 0
  for _ in 0..200 {
    openings = List.filled_by(rng.below(15), _ => tenths(4500 + rng.below(8) * 5))
    lids = List.filled_by(rng.below(15), _ => tenths(4480 + rng.below(8) * 5))
    var yard = Yard.matched(stock_of(openings, lids))
    for _ in 0..5 {
      for (tank, lid) in numbers(yard.suggested) {
        checksum = (checksum * 401 + tank * 20 + lid) % 1_000_000_007
      }

      pair = yard.suggested.get(rng.below(4)) else continue
      yard.apply(if rng.below(4) == 0 { :confirm(pair) } else { :reject(pair) })
    }
  }

  expect checksum == 785_090_777
}
