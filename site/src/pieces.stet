// Tanks, lids, and what it takes for one to fit the other.
import json { Json }

pub type Millimeters = Decimal(1)

// The upper limit catches a missed decimal point, as in 4505 for 450.5.
pub type Diameter = Millimeters where 0.1 <= it <= 1999.9
pub type Gap = Millimeters where 0.0 <= it <= 99.9
pub type ChalkNumber = Int where 0 <= it <= 9999

pub table Kind | label: Str | plural: Str | size_label: Str {
  tank         | "Tank"     | "tanks"     | "Opening"
  lid          | "Lid"      | "lids"      | "Size"
}

pub table Color | label: Str {
  black         | "Black"
  green         | "Green"
  blue          | "Blue"
  beige         | "Beige"
  gray          | "Gray"
  white         | "White"
}

// A tank or a lid. A tank's size is that of its opening.
pub data Piece { number: ChalkNumber, color: Color, size: Diameter }

pub data Pair { tank: Piece, lid: Piece }

// A piece, by its kind and its number.
pub data PieceId { kind: Kind, number: ChalkNumber }

// The gaps that are allowed, with both ends included.
pub data Clearance { tightest: Gap, loosest: Gap } where tightest <= loosest

// A saved yard repeats each piece for every step of Undo, so the names are short.
pub Piece is Json {
  number as "n"
  color as "c"
  size as "s"
}

pub PieceId is Json {
  kind as "k"
  number as "n"
}

pub Kind is Json
pub Pair is Json
pub Clearance is Json

pub const usual_clearance = Clearance { tightest: 0.5, loosest: 3.0 }

pub fn Kind.other(self) -> Kind {
  if self == :tank { :lid } else { :tank }
}

pub fn Pair.piece(self, kind: Kind) -> Piece {
  match kind {
    :tank => @tank
    :lid => @lid
  }
}

pub fn Piece.id(self, kind: Kind) -> PieceId { PieceId { kind, number: @number } }
pub fn Pair.id(self, kind: Kind) -> PieceId { @piece(kind).id(kind) }

pub fn PieceId.renumbered(self, was: PieceId, number: ChalkNumber) -> PieceId {
  if self == was { PieceId { ..self, number } } else { self }
}

pub fn Pair.corrected(self, kind: Kind, was: Piece, now: Piece) -> Pair {
  if @piece(kind) != was { return self }
  match kind {
    :tank => Pair { ..self, tank: now }
    :lid => Pair { ..self, lid: now }
  }
}

// A lid seats inside the opening, so the gap is negative if the lid is too big.
pub fn Pair.gap(self) -> Millimeters { @tank.size - @lid.size }

pub fn Pair.fits(self, clearance: Clearance) -> Bool {
  @tank.color == @lid.color and clearance.tightest <= @gap() <= clearance.loosest
}

// Whether no two pairs name the same tank or the same lid.
pub fn share_nothing(pairs: [Pair]) -> Bool {
  every j in 0..pairs.size {
    every i in 0..j {
      pairs[i].tank.number != pairs[j].tank.number and pairs[i].lid.number != pairs[j].lid.number
    }
  }
}
