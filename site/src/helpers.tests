import ./pieces { ChalkNumber, Diameter, Millimeters, Pair, Piece }
import ./stock { Stock }

pub fn black(number: ChalkNumber, size: Diameter) -> Piece { Piece { number, color: :black, size } }
pub fn green(number: ChalkNumber, size: Diameter) -> Piece { Piece { number, color: :green, size } }

// Each pair as its tank's number and its lid's, in the order of the tanks.
pub fn numbers(pairs: [Pair]) -> List<(Int, Int)> {
  pairs.map(pair => (Int(pair.tank.number), Int(pair.lid.number))).sorted()
}

pub fn tenths(count: Int) -> Diameter {
  Diameter.of(Millimeters.units(count)) else panic("that isn't a size")
}

// The better of two plans has the lower grade.
pub fn grade(plan: [Pair], on_order: [ChalkNumber] = []) -> (Int, Int, List<Int>) {
  served = on_order.count(number => plan.any(pair => pair.tank.number == number))
  gaps = plan.map(pair => pair.tank.size.units - pair.lid.size.units)
  (0 - plan.size, 0 - served, gaps.sorted().reversed())
}

// A slow model for the search: every way to choose candidates that share no tank or lid.
pub fn all_plans(candidates: [Pair]) -> List<List<Pair>> {
  var plans: List<List<Pair>> = [[]]
  for pair in candidates {
    with_room = plans.filter(plan => plan.all(it => it.tank != pair.tank and it.lid != pair.lid))
    plans.append(with_room.map(plan => plan + [pair]))
  }

  plans
}

// Black tanks and lids, each numbered from 1.
pub fn stock_of(openings: [Diameter], lids: [Diameter]) -> Stock {
  var stock = Stock()
  for i, size in openings { stock.add(:tank, black(i + 1, size)) }
  for i, size in lids { stock.add(:lid, black(i + 1, size)) }
  stock
}
