// The matching method. It chooses the most pairs that share no tank or lid. Among such choices it
// gives lids to the most tanks on order, and then makes the loosest gap as tight as it can be, then
// the next loosest, and so on.
//
// Tanks join one at a time, and the choice is the best for those that have joined. A newcomer may
// take a lid from another tank, which may take one from a third, until a tank takes a free lid or
// goes without. The search finds the cheapest such chain, as in the Hungarian method.
import ./pieces { ChalkNumber, Pair }

// How many pairs have a tank that isn't on order, then how many there are at each gap, from the
// loosest to the tightest, and last how many weren't in the previous plan. Lists compare item by
// item, so one order outweighs all the fits, and one looser fit any number of tighter ones.
type Cost = List<Int>

// A candidate pair. Its tank and lid are counted from 0, and `rank` is its gap's place in a Cost.
data Link { pair: Pair, tank: Size, lid: Size, rank: Size, is_on_order: Bool, is_new: Bool }

// A chain of swaps, as far as its last link. `cost` is what it would add, and `priced` is that plus
// the price of the last lid.
data Chain { last: Link, cost: Cost, priced: Cost }

data Search {
  links_of_tank: List<List<Link>>,
  chosen_for_tank: List<Link?>,
  chosen_for_lid: List<Link?>,
  no_cost: Cost,

  // A lid's price rises as tanks compete for it. With prices added, each tank has its cheapest lid,
  // so a chain never gets cheaper by growing.
  prices: List<Cost>,
}

// Of the choices that are equally good, this returns one that keeps the most of `previous`.
pub fn choose(candidates: [Pair], previous: [Pair], on_order: [ChalkNumber] = []) -> List<Pair> {
  var search = Search(candidates, previous, on_order)
  for tank in 0..search.links_of_tank.size { search.join(tank) }
  search.chosen_for_tank.filter_map(link => link?.pair)
}

fn Search.new(candidates: [Pair], previous: [Pair], on_order: [ChalkNumber]) -> Search {
  tanks = places(candidates.map(pair => Int(pair.tank.number)))
  lids = places(candidates.map(pair => Int(pair.lid.number)))
  ranks = places(candidates.map(pair => pair.gap().units).sorted().reversed())
  (kept, ordered) = (Set.of(previous), Set.of(on_order))
  no_cost = List.filled(ranks.size + 2, 0)

  var links_of_tank = List.filled(tanks.size, List<Link>())
  for pair in candidates {
    (tank, lid) = (tanks[pair.tank.number], lids[pair.lid.number])
    (rank, is_on_order) = (1 + ranks[pair.gap().units], ordered.has(pair.tank.number))
    links_of_tank[tank].push(Link {
      pair,
      tank,
      lid,
      rank,
      is_on_order,
      is_new: not kept.has(pair),
    })
  }

  Search {
    links_of_tank,
    chosen_for_tank: List.filled(tanks.size, none),
    chosen_for_lid: List.filled(lids.size, none),
    prices: List.filled(lids.size, no_cost),
    no_cost,
  }
}

// Numbers the different values from 0, in the order that they first appear.
pub fn places(values: [Int]) -> Map<Int, Size> {
  var found = Map<Int, Size>()
  for value in values {
    if not found.has(value) { found[value] = found.size }
  }

  found
}

fn Search.join(edit self, newcomer: Size) {
  var chains: List<Chain?> = List.filled(@prices.size, none)
  settled = @explore(newcomer, edit chains)
  farthest = settled.last() else panic("each tank has a candidate")

  // A chain that reaches a free lid adds a pair, which is worth any cost.
  var next = if @is_taken(farthest) { @cheapest_swap(settled) } else { some(farthest.last) }

  for chain in settled {
    for i, edit price in @prices[chain.last.lid] { price += farthest.priced[i] - chain.priced[i] }
  }

  // The swaps are made from the end of the chain, back to the newcomer.
  if next is some(link) and @chosen_for_lid[link.lid] is some(loser) {
    @chosen_for_tank[loser.tank] = none
  }

  while next is some(link) {
    @chosen_for_lid[link.lid] = link
    given_up = replace(edit @chosen_for_tank[link.tank], link) else break
    earlier = chains[given_up.lid] else panic("the chain came by way of this lid")
    next = earlier.last
  }
}

// Finds the cheapest chain to each lid, by Dijkstra's method. Returns them in order of their priced
// costs, as far as the first that ends at a free lid.
fn Search.explore(self, newcomer: Size, edit chains: List<Chain?>) -> List<Chain> {
  var settled = List<Chain>(), is_settled = List.filled(chains.size, false)
  @extend(edit chains, newcomer, @no_cost)
  while @nearest(chains, is_settled) is some(chain) {
    is_settled[chain.last.lid] = true
    settled.push(chain)
    loser = @chosen_for_lid[chain.last.lid] else break
    @extend(edit chains, loser.tank, without(chain.cost, loser))
  }

  settled
}

// Offers each of its lids to a tank that a chain has left without one.
fn Search.extend(self, edit chains: List<Chain?>, tank: Size, take cost: Cost) {
  for link in @links_of_tank[tank] {
    count(edit cost, link, 1)
    is_beaten = chains[link.lid] is some(known) and known.cost <= cost
    if not is_beaten {
      priced = List.filled_by(cost.size, i => cost[i] + @prices[link.lid][i])
      chains[link.lid] = Chain { last: link, cost, priced }
    }

    count(edit cost, link, -1)
  }
}

// A tie goes to a free lid, which ends the search sooner.
fn Search.nearest(self, chains: [Chain?], is_settled: [Bool]) -> Chain? {
  var best: Chain? = none
  for lid, found in chains {
    if is_settled[lid] { continue }
    chain = found else continue
    if best is some(known) {
      if known.priced < chain.priced or (known.priced == chain.priced and @is_taken(chain)) {
        continue
      }
    }

    best = chain
  }

  best
}

// When some tank has to go without, this picks the chain that leaves the lowest cost. Returns its
// last link, or none if it's best to leave out the newcomer.
fn Search.cheapest_swap(self, chains: [Chain]) -> Link? {
  var best: Link? = none, lowest = copy @no_cost
  for chain in chains {
    loser = @chosen_for_lid[chain.last.lid] else panic("no chain reached a free lid")
    cost = without(chain.cost, loser)
    if cost < lowest { (best, lowest) = (chain.last, cost) }
  }

  best
}

fn Search.is_taken(self, chain: Chain) -> Bool { @chosen_for_lid[chain.last.lid] is not none }

fn count(edit cost: Cost, link: Link, times: Int) {
  if not link.is_on_order { cost[0] += times }
  cost[link.rank] += times
  if link.is_new { cost[cost.size - 1] += times }
}

fn without(take cost: Cost, link: Link) -> Cost {
  count(edit cost, link, -1)
  cost
}
