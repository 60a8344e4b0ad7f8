// What a tighter or a looser limit would do to the number of pairs.
import ./pieces { Clearance, Gap, Millimeters }
import ./plan { best_plan }
import ./stock { Stock }

const steps: List<Millimeters> = [-1.0, -0.5, 0.0, 0.5, 1.0, 2.0]

// `pairs` includes those that are already fitted.
pub data Tradeoff { clearance: Clearance, pairs: Int }

pub fn tradeoffs(take stock: Stock, around: Gap) -> List<Tradeoff> {
  tightest = stock.clearance.tightest
  var found = List<Tradeoff>()
  for step in steps {
    loosest = Gap.of(around + step) else continue
    if loosest < tightest { continue }
    stock.set_clearance(Clearance { tightest, loosest })
    found.push(Tradeoff {
      clearance: stock.clearance,
      pairs: stock.fitted.size + best_plan(stock, []).size,
    })
  }

  found
}
