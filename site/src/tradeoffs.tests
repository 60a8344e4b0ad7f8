import random
import ./helpers { stock_of, tenths }
import ./pieces { Kind }
import ./plan { best_plan }

test "each limit gives the number of pairs that was forecast" (seed: u32) {
  var rng = random.new(seed)
  openings = List.filled_by(rng.below(15), _ => tenths(4500 + rng.below(100)))
  var stock = stock_of(openings, List.filled_by(rng.below(15), _ => tenths(4480 + rng.below(100))))
  for kind in Kind.all {
    if stock.pieces(kind).get(rng.below(15)) is some(piece) { stock.set_aside(kind, piece) }
  }

  forecasts = tradeoffs(stock, 3.0)
  for forecast in forecasts {
    stock.set_clearance(forecast.clearance)
    expect best_plan(stock, []).size == forecast.pairs
  }
}

expect tradeoffs(Stock(), 0.5).map(it => it.clearance.loosest.units) == [5, 10, 15, 25]
expect tradeoffs(Stock(), 99.9).map(it => it.clearance.loosest.units) == [989, 994, 999]
