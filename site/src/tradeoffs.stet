// What a tighter or a looser limit would do to the number of pairs.
import graph
import ./pieces { Clearance, Gap, Millimeters }
import ./plan { candidates }
import ./search
import ./stock { Stock }

const steps: List<Millimeters> = [-1.0, -0.5, 0.0, 0.5, 1.0, 2.0]

// `pairs` includes those that are already fitted.
pub data Tradeoff { clearance: Clearance, pairs: Int }

pub fn is_offered(loosest: Gap, around: Gap) -> Bool { steps.has(loosest - around) }

pub fn tradeoffs(take stock: Stock, around: Gap) -> List<Tradeoff> {
  tightest = stock.clearance.tightest
  var found = List<Tradeoff>()
  for step in steps {
    loosest = Gap.of(around + step) else continue
    if loosest < tightest { continue }
    stock.set_clearance(Clearance { tightest, loosest })
    found.push(Tradeoff {
      clearance: stock.clearance,
      pairs: stock.fitted.size + most_pairs(stock),
    })
  }

  found
}

// Counting the pairs is far quicker than choosing them, since the fits needn't be evened out.
fn most_pairs(stock: Stock) -> Int {
  tank_nodes = search.places(stock.tanks.map(tank => Int(tank.number)))
  lid_nodes = search.places(stock.lids.map(lid => Int(lid.number)))
  edges = candidates(stock)
    .map(pair => (Int(tank_nodes[pair.tank.number]), tank_nodes.size + lid_nodes[pair.lid.number]))
  network = graph.Network.undirected(tank_nodes.size + lid_nodes.size, edges)
    else panic("each piece has a node")
  network.maximum_matching().count(partner => partner is not none) / 2
}
