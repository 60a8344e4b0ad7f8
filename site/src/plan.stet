// The search proposes a plan, and the proved checks here decide whether it's used.
import ./pieces { ChalkNumber, Pair, Piece, PieceId, share_nothing }
import ./promises
import ./search
import ./stock { Stock }

pub fn is_plan(stock: Stock, pairs: [Pair]) -> Bool {
  share_nothing(pairs) and pairs.all(pair => stock.allows(pair))
}

// "The most pairs" would mean little if `is_plan` turned down a fair pairing. So this says what's
// fair without the functions that the matcher uses.
pub proof fn a_fair_pairing_is_a_plan(stock: Stock, pairs: [Pair]) {
  require every pair in pairs {
    stock.tanks.has(pair.tank)
      and stock.lids.has(pair.lid)
      and pair.tank.color == pair.lid.color
      and stock.clearance.tightest <= pair.tank.size - pair.lid.size <= stock.clearance.loosest
      and not stock.rejected.has(pair)
      and not promises.is_aside(stock, :tank, pair.tank)
      and not promises.is_aside(stock, :lid, pair.lid)
      and every fitted in stock.fitted { fitted.tank != pair.tank and fitted.lid != pair.lid }
  }

  require every i, a in pairs {
    every j, b in pairs { i == j or (a.tank != b.tank and a.lid != b.lid) }
  }

  claim is_plan(stock, pairs)
}

// Pairs up the pieces that aren't fitted or aside, in the order of the tanks' numbers.
pub fn best_plan(stock: Stock, previous: [Pair]) -> List<Pair> {
  claim is_plan(stock, result)

  // No plan has more pairs. This is checked on every call, since the search itself isn't proved.
  claim every other: List<Pair> {
    if is_plan(stock, other) { other.size <= result.size }
  }

  // Nor does any give a lid to more tanks on order, which is checked in the same way.
  claim every other: List<Pair> {
    if is_plan(stock, other) {
      promises.orders_served(stock, other) <= promises.orders_served(stock, result)
    }
  }

  allowed = candidates(stock)
  plan =
    search.choose(allowed, previous, on_order: stock.on_order).sorted_by(pair => pair.tank.number)
  if not is_plan(stock, plan) { panic("the search broke a rule") }
  if not is_shown_largest(allowed, plan) { panic("the search missed a pair") }
  if not is_shown_to_serve_most(stock, allowed, plan) { panic("the search missed a tank on order") }
  plan
}

// A plan serves the most orders if its part for tanks on order is as large as that part could be.
fn is_shown_to_serve_most(stock: Stock, allowed: [Pair], plan: [Pair]) -> Bool {
  claim every other: List<Pair> {
    if result and share_nothing(other) and every pair in other { allowed.has(pair) } {
      promises.orders_served(stock, other) <= promises.orders_served(stock, plan)
    }
  }

  (wanted, served) = (for_orders(stock, allowed), for_orders(stock, plan))
  if not is_shown_largest(wanted, served) { return false }

  prove every other: List<Pair> {
    if share_nothing(other) and every pair in other { allowed.has(pair) } {
      promises.orders_served(stock, other) <= served.size
    }
  } by {
    its_part = for_orders(stock, other)
    prove every pair in its_part { wanted.has(pair) }
  }

  true
}

fn for_orders(stock: Stock, pairs: [Pair]) -> List<Pair> {
  claim result.size == promises.orders_served(stock, pairs)
  claim if share_nothing(pairs) { share_nothing(result) }

  pairs.filter(pair => stock.is_on_order(pair.tank))
}

fn is_shown_largest(allowed: [Pair], plan: [Pair]) -> Bool {
  claim every other: List<Pair> {
    if result and share_nothing(other) and every pair in other { allowed.has(pair) } {
      other.size <= plan.size
    }
  }

  scarce = scarce_pieces(allowed, plan)
  if not allowed.all(pair => scarce.has(scarce_side(pair, scarce))) { return false }

  prove every other: List<Pair> {
    if share_nothing(other) and every pair in other { allowed.has(pair) } {
      other.size <= plan.size
    }
  } by {
    each_takes_a_scarce_piece(other, scarce)
  }

  true
}

pub fn candidates(stock: Stock) -> List<Pair> {
  claim every pair: Pair { result.has(pair) == stock.allows(pair) }

  (tanks, lids) = (stock.in_play(:tank), stock.in_play(:lid))
  all_pairs(tanks, lids).filter(pair => pair.fits(stock.clearance) and not stock.rejected.has(pair))
}

fn all_pairs(tanks: [Piece], lids: [Piece]) -> List<Pair> {
  claim every pair: Pair {
    result.has(pair) == (tanks.has(pair.tank) and lids.has(pair.lid))
  }

  tanks.flat_map(tank => lids.map(lid => Pair { tank, lid }))
}

// Picks one piece from each of the plan's pairs. If no plan is larger, then every allowed pair has
// one of these pieces in it, which is König's theorem.
fn scarce_pieces(allowed: [Pair], plan: [Pair]) -> List<PieceId> {
  claim result.size == plan.size

  wanted = lids_in_demand(allowed, plan)
  plan.map(pair => pair.id(if wanted.has(pair.lid.number) { :lid } else { :tank }))
}

// The lids that a leftover tank could take, and those that their tanks could then take, and so on.
fn lids_in_demand(allowed: [Pair], plan: [Pair]) -> Set<ChalkNumber> {
  lid_of_tank = Map.of(plan, pair => (pair.tank.number, pair.lid.number))
  var wanted = Set<ChalkNumber>()
  loop {
    found = wanted.size
    for pair in allowed {
      if lid_of_tank.get(pair.tank.number) is some(own) and not wanted.has(own) { continue }
      wanted.add(pair.lid.number)
    }

    if wanted.size == found { return wanted }
  }
}

// The pair's tank if that's scarce, and otherwise its lid.
fn scarce_side(pair: Pair, scarce: [PieceId]) -> PieceId {
  pair.id(if scarce.has(pair.id(:tank)) { :tank } else { :lid })
}

proof fn each_takes_a_scarce_piece(pairs: [Pair], scarce: [PieceId]) {
  require share_nothing(pairs) and every pair in pairs { scarce.has(scarce_side(pair, scarce)) }
  claim pairs.size <= scarce.size

  pigeonhole(pairs, pair => scarce_side(pair, scarce), scarce)
}
