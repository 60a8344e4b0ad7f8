// What a tighter or a looser limit would do to the number of pairs.
import graph
import ./pieces { Clearance, Gap, Millimeters }
import ./plan { candidates }
import ./search
import ./stock { Stock }

const steps: List<Millimeters> = [-1.0, -0.5, 0.0, 0.5, 1.0, 2.0]

// `pairs` includes those that are already fitted. It's none for a limit that would be refused.
pub data Tradeoff { loosest: Gap, pairs: Int? }

pub fn is_offered(loosest: Gap, around: Gap) -> Bool { steps.has(loosest - around) }

// The limits around a loosest gap, from `lowest` up. `tightest` is none if he has mistyped it.
pub fn tradeoffs(take stock: Stock, around: Gap, lowest: Gap, tightest: Gap?) -> List<Tradeoff> {
  var found = List<Tradeoff>()
  for step in steps {
    loosest = Gap.of(around + step) else continue
    if loosest < lowest { continue }
    var pairs: Int? = none
    if tightest is some(gap) and gap <= loosest {
      stock.set_clearance(Clearance { tightest: gap, loosest })
      pairs = stock.fitted.size + most_pairs(stock)
    }

    found.push(Tradeoff { loosest, pairs })
  }

  found
}

// Counting the pairs is far quicker than choosing them, since the fits needn't be evened out.
fn most_pairs(stock: Stock) -> Int {
  tank_nodes = search.places(stock.tanks.map(tank => Int(tank.number)))
  lid_nodes = search.places(stock.lids.map(lid => Int(lid.number)))
  edges = candidates(stock)
    .map(pair => (Int(tank_nodes[pair.tank.number]), tank_nodes.size + lid_nodes[pair.lid.number]))
  network = graph.Network.undirected(tank_nodes.size + lid_nodes.size, edges)
    else panic("each piece has a node")
  network.maximum_matching().count(partner => partner is not none) / 2
}
