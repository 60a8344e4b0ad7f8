// A slow, plain yard, which keeps its own facts from the changes alone.
import ./pieces { Clearance, Kind, Pair, Piece }
import ./sample { sample_stock }
import ./stock { Stock }
import ./yard { Change }

pub data Facts {
  pieces: Set<(Kind, Piece)> = Set(),
  clearance: Clearance = Clearance { tightest: 0.5, loosest: 3.0 },
  fitted: Set<Pair> = Set(),
  rejected: Set<Pair> = Set(),
  aside: Set<(Kind, Piece)> = Set(),
}

pub fn facts_of(stock: Stock) -> Facts {
  pieces = stock.tanks.map(it => (Kind.tank, it)) + stock.lids.map(it => (Kind.lid, it))
  Facts {
    pieces: Set.of(pieces),
    clearance: stock.clearance,
    fitted: Set.of(stock.fitted),
    rejected: Set.of(stock.rejected),
    aside: Set.of(pieces.filter(((kind, piece)) => stock.is_aside(kind, piece))),
  }
}

// Returns none if the change should be refused.
pub fn Facts.after(self, change: Change, offered: [Pair]) -> Facts? {
  var next = copy self
  match change {
    :add(kind, piece) => {
      for (its_kind, other) in @pieces {
        if its_kind == kind and other.number == piece.number { return none }
      }

      next.pieces.add((kind, piece))
    }
    :remove(kind, piece) => {
      if not @is_loose(kind, piece) { return none }
      next.pieces.swap_remove((kind, piece))
      next.aside.swap_remove((kind, piece))
    }
    :correct(kind, was, now) => {
      next = try (try @after(:remove(kind, was), [])).after(:add(kind, now), [])
      if now.size == was.size and @aside.has((kind, was)) { next.aside.add((kind, now)) }
      next.rejected.clear()
      for pair in @rejected {
        next.rejected.add(Pair {
          tank: if kind == :tank and pair.tank == was { now } else { pair.tank },
          lid: if kind == :lid and pair.lid == was { now } else { pair.lid },
        })
      }
    }
    :set_clearance(clearance) => next.clearance = clearance
    :confirm(pair) | :reject(pair) if not offered.has(pair) => return none
    :confirm(pair) => next.fitted.add(pair)
    :reject(pair) => next.rejected.add(pair)
    :take_apart(pair) => if not next.fitted.swap_remove(pair) { return none }
    :set_aside(kind, piece) => {
      if not @is_loose(kind, piece) or @aside.has((kind, piece)) { return none }
      next.aside.add((kind, piece))
    }
    :same_size(kind, piece) => if not next.aside.swap_remove((kind, piece)) { return none }
    :ship => {
      next.fitted.clear()
      for gone in @fitted {
        next.pieces.swap_remove((:tank, gone.tank))
        next.pieces.swap_remove((:lid, gone.lid))
        next.rejected.retain(it => it.tank != gone.tank and it.lid != gone.lid)
      }
    }
    :clear => next = Facts { clearance: @clearance }
    :load_sample => next = facts_of(sample_stock)
  }

  next
}

fn Facts.is_loose(self, kind: Kind, piece: Piece) -> Bool {
  for pair in @fitted {
    if piece == (if kind == :tank { pair.tank } else { pair.lid }) { return false }
  }

  @pieces.has((kind, piece))
}

// The pairs that may be offered.
pub fn Facts.open_pairs(self) -> List<Pair> {
  var pairs = List<Pair>()
  for (kind, tank) in @pieces {
    for (other_kind, lid) in @pieces {
      if kind != :tank or other_kind != :lid or tank.color != lid.color { continue }
      if @rejected.has(Pair { tank, lid }) { continue }
      if @aside.has((:tank, tank)) or @aside.has((:lid, lid)) { continue }
      if not @is_loose(:tank, tank) or not @is_loose(:lid, lid) { continue }
      if @clearance.tightest <= tank.size - lid.size <= @clearance.loosest {
        pairs.push(Pair { tank, lid })
      }
    }
  }

  pairs
}
