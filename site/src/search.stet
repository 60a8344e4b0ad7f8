// The matching method. It chooses the most pairs that share no tank or lid. Among such choices it
// makes the loosest gap as tight as it can be, then the next loosest, and so on.
//
// Tanks join one at a time, and the choice is the best for those that have joined. A newcomer may
// take a lid from another tank, which may take one from a third, until a tank takes a free lid or
// goes without. The search finds the cheapest such chain, as in the Hungarian method.
import ./pieces { Pair }

// How many pairs there are at each gap, from the loosest to the tightest, and last how many weren't
// in the previous plan. Lists compare item by item, so one looser fit outweighs any number of
// tighter ones.
type Cost = List<Int>

// A candidate pair. Its tank and lid are counted from 0, and `rank` is its gap's place in a Cost.
data Link { pair: Pair, tank: Size, lid: Size, rank: Size, is_new: Bool }

// What a chain of swaps would add to the cost, and the last link that it makes.
data Chain { cost: Cost, last: Link? }

data Search {
  links_of_tank: List<List<Link>>,
  chosen_for_tank: List<Link?>,
  chosen_for_lid: List<Link?>,
  no_cost: Cost,
}

// Of the choices that are equally good, this returns one that keeps the most of `previous`.
pub fn choose(candidates: [Pair], previous: [Pair]) -> List<Pair> {
  var search = Search(candidates, previous)
  for tank in 0..search.links_of_tank.size { search.join(tank) }
  search.chosen_for_tank.filter_map(link => link?.pair)
}

fn Search.new(candidates: [Pair], previous: [Pair]) -> Search {
  tanks = places(candidates.map(pair => Int(pair.tank.number)))
  lids = places(candidates.map(pair => Int(pair.lid.number)))
  ranks = places(candidates.map(pair => pair.gap().units).sorted().reversed())
  kept = Set.of(previous)

  var links_of_tank = List.filled(tanks.size, List<Link>())
  for pair in candidates {
    (tank, lid, rank) = (tanks[pair.tank.number], lids[pair.lid.number], ranks[pair.gap().units])
    links_of_tank[tank].push(Link { pair, tank, lid, rank, is_new: not kept.has(pair) })
  }

  Search {
    links_of_tank,
    chosen_for_tank: List.filled(tanks.size, none),
    chosen_for_lid: List.filled(lids.size, none),
    no_cost: List.filled(ranks.size + 1, 0),
  }
}

// Numbers the different values from 0, in the order that they first appear.
fn places(values: [Int]) -> Map<Int, Size> {
  var found = Map<Int, Size>()
  for value in values {
    if not found.has(value) { found[value] = found.size }
  }

  found
}

fn Search.join(edit self, newcomer: Size) {
  (chains, to_free_lid) = @cheapest_chains(newcomer)

  // A chain that reaches a free lid adds a pair, which is worth any cost.
  var next = to_free_lid?.last
  if next is none {
    to_leftovers = chains.filter_map(chain => chain)
    next = to_leftovers.min_by(chain => chain.cost)?.last
  }

  // The swaps are made from the end of the chain, back to the newcomer.
  while next is some(link) {
    if @chosen_for_lid[link.lid] is some(loser) { @chosen_for_tank[loser.tank] = none }
    if @chosen_for_tank[link.tank] is some(given_up) { @chosen_for_lid[given_up.lid] = none }
    @chosen_for_tank[link.tank] = link
    @chosen_for_lid[link.lid] = link
    next = chains[link.tank]?.last
  }
}

// Returns, for each tank, the cheapest chain that leaves it without a lid, and then the cheapest
// chain that ends at a free lid. The loop ends because no ring of swaps can lower the cost of a
// choice that's already the best.
fn Search.cheapest_chains(self, newcomer: Size) -> (List<Chain?>, Chain?) {
  var chains: List<Chain?> = List.filled(@links_of_tank.size, none)
  var to_free_lid: Chain? = none
  var waiting: List<Size> = [newcomer]
  chains[newcomer] = Chain { cost: @no_cost, last: none }

  while not waiting.is_empty() {
    tank = waiting.remove(0)
    var cost = copy (chains[tank] else panic("a tank waits only once a chain has reached it")).cost
    for link in @links_of_tank[tank] {
      count(edit cost, link, 1)
      if @chosen_for_lid[link.lid] is some(loser) {
        count(edit cost, loser, -1)
        is_better = improve(edit chains[loser.tank], cost, link)
        if is_better and not waiting.has(loser.tank) { waiting.push(loser.tank) }
        count(edit cost, loser, 1)
      } else {
        _ = improve(edit to_free_lid, cost, link)
      }

      count(edit cost, link, -1)
    }
  }

  (chains, to_free_lid)
}

fn count(edit cost: Cost, link: Link, times: Int) {
  cost[link.rank] += times
  if link.is_new { cost[cost.size - 1] += times }
}

// Replaces the best chain if this one is cheaper, and says whether it was.
fn improve(edit best: Chain?, cost: Cost, last: Link) -> Bool {
  if best is some(chain) and chain.cost <= cost { return false }
  best = Chain { cost, last }
  true
}
