// The limits that Clearance offers. A limit is a loosest gap that he can save with one press.
import graph
import ./pieces { Clearance, Gap, Millimeters }
import ./plan { candidates }
import ./search
import ./stock { Stock }

const offsets: List<Millimeters> = [-1.0, -0.5, 0.0, 0.5, 1.0, 2.0]

// There's a limit at each offset from `center`, apart from those that are under `floor`.
pub data LimitRange { center: Gap, floor: Gap }

// `pairs` is how many there would be, with those that are already fitted. It's none for a limit
// that would be refused.
pub data Limit { loosest: Gap, pairs: Int? }

// `tightest` is the gap that a limit would be saved with, or none if he has mistyped it.
// `last_pressed` is the range in which he last pressed a limit.
pub fn limit_range(in_force: Clearance, tightest: Gap?, last_pressed: LimitRange?) -> LimitRange {
  // No limit under the tightest gap could be saved. Typing a smaller one brings more limits in
  // reach, but a larger one takes none away, since he may be halfway through it.
  floor = min(in_force.tightest, tightest else in_force.tightest)

  // The limits stay still under his hand, unless Undo or another tab has moved the clearance away.
  if last_pressed is some(range) and offsets.has(in_force.loosest - range.center) {
    return LimitRange { center: range.center, floor: min(range.floor, floor) }
  }

  LimitRange { center: in_force.loosest, floor }
}

pub fn limits(take stock: Stock, range: LimitRange, tightest: Gap?) -> List<Limit> {
  var found = List<Limit>()
  for offset in offsets {
    loosest = Gap.of(range.center + offset) else continue
    if loosest < range.floor { continue }
    var pairs: Int? = none
    if tightest is some(gap) and gap <= loosest {
      stock.set_clearance(Clearance { tightest: gap, loosest })
      pairs = stock.fitted.size + most_pairs(stock)
    }

    found.push(Limit { loosest, pairs })
  }

  found
}

// Counting the pairs is far quicker than choosing them, since the fits needn't be evened out.
fn most_pairs(stock: Stock) -> Int {
  tank_nodes = search.places(stock.tanks.map(tank => Int(tank.number)))
  lid_nodes = search.places(stock.lids.map(lid => Int(lid.number)))
  edges = candidates(stock)
    .map(pair => (Int(tank_nodes[pair.tank.number]), tank_nodes.size + lid_nodes[pair.lid.number]))
  network = graph.Network.undirected(tank_nodes.size + lid_nodes.size, edges)
    else panic("each piece has a node")
  network.maximum_matching().count(partner => partner is not none) / 2
}
