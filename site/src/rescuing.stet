// Proves that a lid of the size that's shown for a leftover tank does what the page says it will.
import ./leftovers { leftovers, rescue }
import ./logbook { Logbook }
import ./pieces { Pair, Piece }
import ./plan { is_plan }
import ./promises { has_most_pairs }
import ./stock { Stock }
import ./yard { Yard }

// This makes the same call as the page does when he enters a lid, and is here only for its claims.
pub fn enter_rescue_lid(edit book: Logbook, tank: Piece, lid: Piece) {
  // This holds after every change.
  proved require has_most_pairs(book.yard)
  proved require leftovers(book.yard, :tank).has(tank)
  proved require lid.color == tank.color
    and rescue(tank, book.yard.stock.clearance) is some(range)
    and range.smallest <= lid.size <= range.largest

  // The lid has a free number, and isn't one that he rejected for this tank and then removed.
  proved require every other in book.yard.stock.lids { other.number != lid.number }
  proved require not book.yard.stock.rejected.has(Pair { tank, lid })

  claim succeeds
  claim book.yard.suggested.size == old book.yard.suggested.size + 1

  // A leftover tank of that color gets a lid. So if it was the only one, it's rescued.
  claim any pair in book.yard.suggested {
    pair.tank.color == tank.color and leftovers(old book.yard, :tank).has(pair.tank)
  }

  spec before = book.yard
  book.apply(:add(:lid, lid))
  spec after = book.yard
  prove gained_a_lid(before, lid, after)
  proof at_least_one_more(before, Pair { tank, lid }, after)
  proof at_most_one_more(before, lid, after)
  proof its_color_gains(before, lid, after)
}

spec fn gained_a_lid(before: Yard, lid: Piece, after: Yard) -> Bool {
  every other in before.stock.lids { other.number != lid.number }
    and every tank in after.stock.tanks { before.stock.tanks.has(tank) }
    and every pair: Pair {
      before.stock.allows(pair) == (after.stock.allows(pair) and pair.lid != lid)
    }
}

// The old plan with the new pair added is still a plan.
proof fn at_least_one_more(before: Yard, added: Pair, after: Yard) {
  require gained_a_lid(before, added.lid, after) and has_most_pairs(after)
  require after.stock.allows(added) and every pair in before.suggested { pair.tank != added.tank }
  claim after.suggested.size > before.suggested.size

  is_short(before)
  prove is_plan(after.stock, before.suggested + [added])
}

// The new plan without the new lid would have been a plan before.
proof fn at_most_one_more(before: Yard, lid: Piece, after: Yard) {
  require gained_a_lid(before, lid, after) and has_most_pairs(before)
  claim after.suggested.size <= before.suggested.size + 1

  prove is_plan(before.stock, after.suggested.filter(pair => pair.lid != lid))

  pigeonhole(after.suggested.filter(pair => pair.lid == lid), pair => pair.lid.number, [lid.number])
}

// The other colors had the most pairs already, so the extra tank is of the lid's color.
proof fn its_color_gains(before: Yard, lid: Piece, after: Yard) {
  require gained_a_lid(before, lid, after) and has_most_pairs(before)
  require after.suggested.size > before.suggested.size
  claim any pair in after.suggested {
    pair.tank.color == lid.color and every earlier in before.suggested { earlier.tank != pair.tank }
  }

  had = before.suggested.filter(pair => pair.tank.color == lid.color)
  has = after.suggested.filter(pair => pair.tank.color == lid.color)
  others = after.suggested.filter(pair => pair.tank.color != lid.color)
  is_short(before)
  is_short(after)
  prove is_plan(before.stock, had)
  prove is_plan(before.stock, others)
  plans_join(before.stock, had, others)
  prove is_plan(before.stock, had + others)
  prove has.size > had.size
  tanks = had.map(pair => pair.tank)
  if every pair in has { tanks.has(pair.tank) } { pigeonhole(has, pair => pair.tank, tanks) }
}

// Plans for different colors can't want the same piece.
proof fn plans_join(stock: Stock, first: [Pair], second: [Pair]) {
  require is_plan(stock, first) and is_plan(stock, second) and first.size + second.size <= 20000
  require every a in first {
    every b in second { a.tank.color != b.tank.color }
  }

  claim is_plan(stock, first + second)
}

// There are only so many chalked numbers, so two plans together still fit in a list.
proof fn is_short(yard: Yard) {
  claim yard.suggested.size <= 10000

  pigeonhole_in_range(yard.suggested, pair => pair.tank.number, 0, 10000)
}
