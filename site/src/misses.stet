// What's held against a piece after Doesn't Fit. Each of the two gets a miss of its own, since one
// can be cleared without the other.
import json { Json }
import ./pieces { ChalkNumber, Pair, PieceId }

pub const misses_to_go_aside = 2

// A partner that has shipped is only a memory, and its number may now be another piece's.
pub data Miss { piece: PieceId, partner: ChalkNumber, has_shipped: Bool = false }

pub Miss is Json {
  piece as "p"
  partner as "w"
  has_shipped as "s"
}

pub fn count_misses(misses: [Miss], piece: PieceId) -> Int {
  misses.count(miss => miss.piece == piece)
}

pub fn Miss.is_with(self, other: PieceId) -> Bool {
  other.kind != @piece.kind and other.number == @partner and not @has_shipped
}

pub fn Miss.renumbered(self, was: PieceId, number: ChalkNumber) -> Miss {
  Miss {
    ..self,
    piece: @piece.renumbered(was, number),
    partner: if @is_with(was) { number } else { @partner },
  }
}

// A piece that moves to a free number neither gains a miss nor loses one, and nor does any other.
pub proof fn renumbering_keeps_counts(misses: [Miss], was: PieceId, number: ChalkNumber) {
  spec after = misses.map(miss => miss.renumbered(was, number))

  require number == was.number or every miss in misses { miss.piece != PieceId { ..was, number } }

  claim every i, miss in misses {
    after.count(other => other.piece == after[i].piece) == count_misses(misses, miss.piece)
  }
}

pub fn Miss.after_shipping(self, shipped: [Pair]) -> Miss {
  is_gone = shipped.any(pair => @is_with(pair.id(:tank)) or @is_with(pair.id(:lid)))
  Miss { ..self, has_shipped: @has_shipped or is_gone }
}
