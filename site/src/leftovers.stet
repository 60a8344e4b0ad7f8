// The pieces that have no partner, and what would rescue each such tank.
import ./pieces { Clearance, Diameter, Kind, Millimeters, Pair, Piece }
import ./yard { Yard }

pub data Rescue { smallest: Diameter, largest: Diameter }

// What's wrong with the spare lid that comes nearest to fitting a leftover tank.
pub type Miss = too_small(by: Millimeters) | too_big(by: Millimeters) | rejected

pub fn leftovers(yard: Yard, kind: Kind) -> List<Piece> {
  claim every piece: Piece {
    result.has(piece)
      == (yard.stock.pieces(kind).has(piece)
        and every pair in yard.stock.fitted + yard.suggested { pair.piece(kind) != piece })
  }

  yard.stock.pieces(kind)
    .filter(piece => yard.pair_of(kind, piece) is none)
    .sorted_by(piece => piece.number)
}

// The sizes of lid that would fit this tank. There are none if the opening is within the gap.
pub fn rescue(tank: Piece, clearance: Clearance) -> Rescue? {
  // A lid of the tank's color fits just if its size is in the range.
  claim every lid: Piece {
    Pair { tank, lid }.fits(clearance)
      == (lid.color == tank.color
        and result is some(range)
        and range.smallest <= lid.size <= range.largest)
  }

  largest = try Diameter.of(tank.size - clearance.tightest)
  Rescue { smallest: Diameter.of(tank.size - clearance.loosest) else 0.1, largest }
}

// Returns none if there's no spare lid of the tank's color.
pub fn nearest_spare(yard: Yard, tank: Piece) -> (Piece, Miss)? {
  spares = leftovers(yard, :lid).filter(lid => lid.color == tank.color)
  misses = spares.map(lid => (lid, miss(Pair { tank, lid }, yard.stock.clearance)))
  misses.min_by(((_, why)) => why.distance())
}

fn miss(pair: Pair, clearance: Clearance) -> Miss {
  if pair.gap() > clearance.loosest { return :too_small(pair.gap() - clearance.loosest) }
  if pair.gap() < clearance.tightest { return :too_big(clearance.tightest - pair.gap()) }

  // Two leftovers that fit would have been paired, if he hadn't turned them down.
  :rejected
}

fn Miss.distance(self) -> Millimeters {
  match self {
    :too_small(amount) | :too_big(amount) => amount
    :rejected => 0.0
  }
}
