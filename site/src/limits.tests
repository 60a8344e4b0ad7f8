import random
import ./helpers { stock_of, tenths }
import ./pieces { Kind, usual_clearance }
import ./plan { best_plan }

test "each limit gives the number of pairs that it shows" (seed: u32) {
  var rng = random.new(seed)
  openings = List.filled_by(rng.below(15), _ => tenths(4500 + rng.below(100)))
  var stock = stock_of(openings, List.filled_by(rng.below(15), _ => tenths(4480 + rng.below(100))))
  for kind in Kind.all {
    if stock.pieces(kind).get(rng.below(15)) is some(piece) { stock.set_aside(kind, piece) }
  }

  tightest = Gap.of(Millimeters.units(rng.below(40))) else panic("that's a gap")
  offered = limits(stock, LimitRange { center: 3.0, floor: 0.5 }, tightest)
  expect offered.size == 6
  for limit in offered {
    if limit.loosest < tightest {
      expect limit.pairs is none
    } else {
      stock.set_clearance(Clearance { tightest, loosest: limit.loosest })
      expect best_plan(stock, []).size == limit.pairs
    }
  }
}

fn tenths_around(center: Gap) -> List<Int> {
  limits(Stock(), LimitRange { center, floor: 0.5 }, 0.5).map(limit => limit.loosest.units)
}

expect tenths_around(0.5) == [5, 10, 15, 25]
expect tenths_around(99.9) == [989, 994, 999]

test "a typed tightest gap can lower the floor, but can't raise it" {
  expect limit_range(usual_clearance, 0.2, none) == LimitRange { center: 3.0, floor: 0.2 }
  expect limit_range(usual_clearance, 2.5, none) == LimitRange { center: 3.0, floor: 0.5 }
  expect limit_range(usual_clearance, none, none) == LimitRange { center: 3.0, floor: 0.5 }
}

test "the range that he pressed in stays for as long as it has the limit in force" {
  (near, far) = (LimitRange { center: 1.0, floor: 0.0 }, LimitRange { center: 9.0, floor: 0.0 })
  expect limit_range(usual_clearance, 0.5, near) == near
  expect limit_range(usual_clearance, 0.5, far) == LimitRange { center: 3.0, floor: 0.5 }
}
