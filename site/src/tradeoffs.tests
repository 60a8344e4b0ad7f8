import random
import ./helpers { stock_of, tenths }
import ./pieces { Kind }
import ./plan { best_plan }

test "each limit gives the number of pairs that was forecast" (seed: u32) {
  var rng = random.new(seed)
  openings = List.filled_by(rng.below(15), _ => tenths(4500 + rng.below(100)))
  var stock = stock_of(openings, List.filled_by(rng.below(15), _ => tenths(4480 + rng.below(100))))
  for kind in Kind.all {
    if stock.pieces(kind).get(rng.below(15)) is some(piece) { stock.set_aside(kind, piece) }
  }

  tightest = Gap.of(Millimeters.units(rng.below(40))) else panic("that's a gap")
  forecasts = tradeoffs(stock, 3.0, 0.5, tightest)
  expect forecasts.size == 6
  for forecast in forecasts {
    if forecast.loosest < tightest {
      expect forecast.pairs is none
    } else {
      stock.set_clearance(Clearance { tightest, loosest: forecast.loosest })
      expect best_plan(stock, []).size == forecast.pairs
    }
  }
}

expect tradeoffs(Stock(), 0.5, 0.5, 0.5).map(it => it.loosest.units) == [5, 10, 15, 25]
expect tradeoffs(Stock(), 99.9, 0.5, 0.5).map(it => it.loosest.units) == [989, 994, 999]
