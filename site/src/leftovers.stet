// The pieces that have no partner, and what would rescue each such tank.
import ./pieces { Clearance, Diameter, Kind, Millimeters, Pair, Piece }
import ./promises
import ./yard { Yard }

pub data Rescue { smallest: Diameter, largest: Diameter }

// What's wrong with the spare lid that comes nearest to fitting a leftover tank.
pub type Flaw = too_small(by: Millimeters) | too_big(by: Millimeters) | rejected

pub fn leftovers(yard: Yard, kind: Kind) -> List<Piece> {
  claim every piece: Piece {
    result.has(piece)
      == (yard.stock.pieces(kind).has(piece)
        and not promises.is_aside(yard.stock, kind, piece)
        and every pair in yard.stock.fitted + yard.suggested { pair.piece(kind) != piece })
  }

  yard.stock.in_play(kind)
    .filter(piece => yard.pair_of(kind, piece) is none)
    .sorted_by(piece => piece.number)
}

// The leftover tanks that are on order and then the rest, by number.
pub fn most_wanted_first(yard: Yard) -> List<Piece> {
  claim is_permutation(result, leftovers(yard, :tank))
  claim every j in 0..result.size {
    every i in 0..j {
      if yard.stock.is_on_order(result[i]) == yard.stock.is_on_order(result[j]) {
        result[i].number <= result[j].number
      } else {
        yard.stock.is_on_order(result[i])
      }
    }
  }

  leftovers(yard, :tank).sorted_by(tank => (not yard.stock.is_on_order(tank), tank.number))
}

// The sizes of lid that would fit this tank. There are none if the opening is within the gap.
pub fn rescue(tank: Piece, clearance: Clearance) -> Rescue? {
  // A lid of the tank's color fits just if its size is in the range.
  claim every lid: Piece {
    Pair { tank, lid }.fits(clearance)
      == (lid.color == tank.color
        and result is some(range)
        and range.smallest <= lid.size <= range.largest)
  }

  largest = try Diameter.of(tank.size - clearance.tightest)
  Rescue { smallest: Diameter.of(tank.size - clearance.loosest) else 0.1, largest }
}

// The part of the rescue range that's sure to rescue this tank, or one that's just like it. There
// may be none. A lid that a smaller tank could take may rescue some other tank, if the fits are
// then more even. If this one isn't on order, so may a lid that a tank on order could take.
pub fn uncontested(yard: Yard, tank: Piece) -> Rescue? {
  stock = yard.stock
  range = try rescue(tank, stock.clearance)
  others = rivals(yard, tank)
  if not others.any(other => could_be_rescued_instead(yard, other, tank)) { return range }

  var smallest: Millimeters = range.smallest, largest: Millimeters = range.largest
  for other in others {
    if other.size < tank.size {
      smallest = max(smallest, other.size - stock.clearance.tightest + 0.1)
    } else if stock.is_on_order(other) and not stock.is_on_order(tank) {
      largest = min(largest, other.size - stock.clearance.loosest - 0.1)
    }
  }

  if smallest > largest { return none }
  Rescue { smallest, largest }
}

fn could_be_rescued_instead(yard: Yard, rival: Piece, tank: Piece) -> Bool {
  if yard.suggested.any(pair => pair.tank == rival) { return false }
  is_on_order = yard.stock.is_on_order(rival)
  if is_on_order == yard.stock.is_on_order(tank) { rival.size != tank.size } else { is_on_order }
}

// The tanks in play that could want the same lids as this one, or as one of those, and so on.
fn rivals(yard: Yard, tank: Piece) -> List<Piece> {
  span = yard.stock.clearance.loosest - yard.stock.clearance.tightest
  by_size = yard.stock.in_play(:tank)
    .filter(other => other.color == tank.color)
    .sorted_by(other => other.size.units)

  var low = tank.size, high = tank.size
  for other in reverse by_size {
    if low - span <= other.size < low { low = other.size }
  }

  for other in by_size {
    if high < other.size <= high + span { high = other.size }
  }

  by_size.filter(other => low <= other.size <= high)
}

// Returns none if there's no spare lid of the tank's color.
pub fn nearest_spare(yard: Yard, tank: Piece) -> (Piece, Flaw)? {
  spares = leftovers(yard, :lid).filter(lid => lid.color == tank.color)
  flaws = spares.map(lid => (lid, flaw(Pair { tank, lid }, yard.stock.clearance)))
  flaws.min_by(((_, why)) => why.distance())
}

fn flaw(pair: Pair, clearance: Clearance) -> Flaw {
  if pair.gap() > clearance.loosest { return :too_small(pair.gap() - clearance.loosest) }
  if pair.gap() < clearance.tightest { return :too_big(clearance.tightest - pair.gap()) }

  // Two leftovers that fit would have been paired, if he hadn't turned them down.
  :rejected
}

fn Flaw.distance(self) -> Millimeters {
  match self {
    :too_small(amount) | :too_big(amount) => amount
    :rejected => 0.0
  }
}
