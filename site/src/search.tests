import random
import ./helpers { all_plans, black, grade, numbers, tenths }
import ./pieces { Diameter, usual_clearance }

// The tanks and the lids are each numbered from 1.
fn candidates_for(openings: [Diameter], lids: [Diameter]) -> List<Pair> {
  var pairs = List<Pair>()
  for i, opening in openings {
    for j, size in lids {
      pairs.push(Pair { tank: black(i + 1, opening), lid: black(j + 1, size) })
    }
  }

  pairs.filter(pair => pair.fits(usual_clearance))
}

expect choose([], []).is_empty()

test "a tank gives up its snuggest lid if that makes one more pair" {
  expect numbers(choose(candidates_for([450.0, 452.0], [449.5, 447.0]), [])) == [(1, 2), (2, 1)]
}

test "two middling fits are chosen over a snug one and a sloppy one" {
  expect numbers(choose(candidates_for([450.0, 451.0], [449.5, 448.0]), [])) == [(1, 2), (2, 1)]
}

test "a lid that two tanks could use goes to the one that it fits better" {
  expect numbers(choose(candidates_for([452.0, 450.0], [449.5]), [])) == [(2, 1)]
}

test "of two lids that are alike, a tank keeps the one that it had" {
  had = each(0, 1)
  candidates = candidates_for([450.0], [449.0, 449.0])
  expect choose(candidates, [candidates[had]]) == [candidates[had]]
}

test "a tank on order gets a lid, even if another has to move to a looser one" {
  candidates = candidates_for([450.0, 449.0, 452.5], [449.5, 448.0])
  expect numbers(choose(candidates, [])) == [(1, 1), (2, 2)]
  expect numbers(choose(candidates, [], on_order: [1, 3])) == [(1, 2), (3, 1)]
}

// Each of the candidates' tanks is on order with that chance.
fn random_orders(edit rng: random.Rng, candidates: [Pair], percent: Int) -> List<ChalkNumber> {
  var on_order = List<ChalkNumber>()
  for number in Set.of(candidates.map(pair => pair.tank.number)) {
    if rng.below(100) < percent { on_order.push(number) }
  }

  on_order
}

test "no other choice is better, with ties, orders and pairs ruled out" (seed: u32) {
  var rng = random.new(seed)
  percent = each(0, 50)
  for step in [1, 1, 5, 10] {
    openings = List.filled_by(2 + rng.below(5), _ => tenths(4500 + rng.below(30 / step) * step))
    lids = List.filled_by(2 + rng.below(5), _ => tenths(4480 + rng.below(30 / step) * step))
    candidates = candidates_for(openings, lids).filter(_ => rng.below(4) > 0)
    plans = all_plans(candidates)
    previous = plans[rng.below(plans.size)]
    on_order = random_orders(edit rng, candidates, percent)

    chosen = choose(candidates, previous, on_order: on_order)
    scores = plans.map(
      plan => (grade(plan, on_order: on_order), plan.count(pair => not previous.has(pair)))
    )
    expect plans.find(chosen) is some(at) and scores.min() == scores[at]
  }
}

test "in a yard too large for the model, the order of entry doesn't change the fits" (seed: u32) {
  var rng = random.new(seed)
  openings = List.filled_by(20, _ => tenths(4500 + rng.below(60)))
  lids = List.filled_by(15 + rng.below(10), _ => tenths(4480 + rng.below(60)))
  var candidates = candidates_for(openings, lids).filter(_ => rng.below(3) > 0)
  in_order = grade(choose(candidates, []))
  rng.shuffle(edit candidates)
  expect grade(choose(candidates, [])) == in_order
}

test "a hundred tanks of one color each get the lid that was made for them" {
  openings = List.filled_by(100, i => tenths(4500 + i * 37 % 100))
  lids = List.filled_by(100, i => tenths(4485 + i))
  chosen = choose(candidates_for(openings, lids), [])
  expect chosen.size == 100 and chosen.all(pair => pair.gap() == 1.5)
}

// One step of a way to change a plan. It makes a pair at that gap, breaks one, or does neither.
data Move { from: Int, to: Int, gap: Int = 0, pairs: Int = 0, is_on_order: Bool = false }

// Whether as many pairs could serve more orders, or as many and fit more evenly. Any other plan of
// that size differs from this one by rings of moves, so this looks for a ring that gains, by
// Bellman and Ford's method. A tank is at its number, which is under 50, a lid is 50 further on,
// and 0 and 50 stand for being left over.
fn can_be_improved(candidates: [Pair], plan: [Pair], on_order: [ChalkNumber]) -> Bool {
  var moves = List<Move>()
  for pair in candidates {
    (tank, lid) = (Int(pair.tank.number), 50 + pair.lid.number)
    gap = pair.tank.size.units - pair.lid.size.units
    is_on_order = on_order.has(pair.tank.number)
    if plan.has(pair) {
      moves.push(Move { from: lid, to: tank, gap, pairs: -1, is_on_order })
      moves.extend([Move { from: tank, to: 0 }, Move { from: 50, to: lid }])
    } else {
      moves.push(Move { from: tank, to: lid, gap, pairs: 1, is_on_order })
      if plan.all(it => it.tank != pair.tank) { moves.push(Move { from: 0, to: tank }) }
      if plan.all(it => it.lid != pair.lid) { moves.push(Move { from: lid, to: 50 }) }
    }
  }

  // Each tally counts the orders lost, and then the pairs at each gap, from 3.0 mm down. Only a
  // ring can keep them falling.
  var tallies = List.filled(100, List.filled(32, 0))
  for _ in 0..=100 {
    var has_fallen = false
    for move in moves {
      var tally = copy tallies[move.from]
      if move.is_on_order { tally[0] -= move.pairs }
      tally[31 - move.gap] += move.pairs
      if tally < tallies[move.to] { (tallies[move.to], has_fallen) = (tally, true) }
    }

    if not has_fallen { return false }
  }

  true
}

test "the search for a ring finds fault with just the plans that could be better" {
  candidates = candidates_for([450.0, 451.0, 451.5], [449.5, 448.0, 449.0])
  plans = all_plans(candidates)
  orders: List<List<ChalkNumber>> = [[], [3], [2, 3]]
  on_order = each(orders)
  for plan in plans {
    own = grade(plan, on_order: on_order)
    expect can_be_improved(candidates, plan, on_order)
      == plans.any(other => other.size == plan.size and grade(other, on_order: on_order) < own)
  }
}

test "in a yard of up to 49 tanks, no ring of swaps would serve an order or even out the fits" (
  seed: u32,
) {
  var rng = random.new(seed)
  (spread, rarity) = (20 + rng.below(200), 1 + rng.below(4))
  openings = List.filled_by(20 + rng.below(30), _ => tenths(4500 + rng.below(spread)))
  lids = List.filled_by(20 + rng.below(30), _ => tenths(4480 + rng.below(spread)))
  candidates = candidates_for(openings, lids).filter(_ => rng.below(rarity) == 0)
  previous = choose(candidates.filter(_ => rng.below(2) == 0), [])
  on_order = random_orders(edit rng, candidates, each(0, 30, 80))
  expect not can_be_improved(candidates, choose(candidates, previous, on_order: on_order), on_order)
}
