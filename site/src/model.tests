// A slow, plain yard, which keeps its own facts from the changes alone.
import ./pieces { ChalkNumber, Clearance, Kind, Pair, Piece }
import ./sample { sample_stock }
import ./stock { Stock }
import ./yard { Change }

type Reason = by_hand | by_misses
type Partner = in_yard(Piece) | shipped(ChalkNumber)

pub data Facts {
  pieces: Set<(Kind, Piece)> = Set(),
  clearance: Clearance = Clearance { tightest: 0.5, loosest: 3.0 },
  fitted: Set<Pair> = Set(),
  rejected: Set<Pair> = Set(),
  aside: Map<(Kind, Piece), Reason> = Map(),
  on_order: Set<Piece> = Set(),

  // Each piece in the yard has a list here.
  misses: Map<(Kind, Piece), List<Partner>> = Map(),
}

pub fn facts_of(stock: Stock) -> Facts {
  pieces = stock.tanks.map(it => (Kind.tank, it)) + stock.lids.map(it => (Kind.lid, it))
  var facts = Facts {
    pieces: Set.of(pieces),
    clearance: stock.clearance,
    fitted: Set.of(stock.fitted),
    rejected: Set.of(stock.rejected),
    on_order: Set.of(stock.tanks.filter(tank => stock.is_on_order(tank))),
  }

  for (kind, piece) in pieces {
    if stock.is_aside(kind, piece) {
      is_by_hand = stock.aside_by_hand.has(piece.id(kind))
      facts.aside[(kind, piece)] = if is_by_hand { :by_hand } else { :by_misses }
    }

    facts.misses[(kind, piece)] = stock.misses_of(kind, piece).map(miss => {
      if miss.has_shipped { return Partner.shipped(miss.partner) }
      found = stock.pieces(kind.other()).first_where(other => other.number == miss.partner)
      Partner.in_yard(found else panic("the partner has neither shipped nor stayed"))
    })
  }

  facts
}

// Returns none if the change should be refused.
pub fn Facts.after(self, change: Change, offered: [Pair]) -> Facts? {
  var next = copy self
  match change {
    :add(kind, piece) => {
      for (its_kind, other) in @pieces {
        if its_kind == kind and other.number == piece.number { return none }
      }

      next.pieces.add((kind, piece))
      next.misses[(kind, piece)] = []
    }
    :remove(kind, piece) => {
      if not @is_unfitted(kind, piece) { return none }
      next.pieces.swap_remove((kind, piece))
      next.aside.swap_remove((kind, piece))
      next.misses.swap_remove((kind, piece))
      if kind == :tank { next.on_order.swap_remove(piece) }
      for other, partners in @misses {
        if other.0 == kind or not partners.has(:in_yard(piece)) { continue }
        next.misses[other].retain(partner => partner != :in_yard(piece))
        if @aside.get(other) == Reason.by_misses { next.aside.swap_remove(other) }
      }
    }
    :correct(kind, was, now) => {
      next = try (try @after(:remove(kind, was), [])).after(:add(kind, now), [])
      if kind == :tank and @on_order.has(was) { next.on_order.add(now) }
      if now.size == was.size {
        (next.aside, next.misses) = (@aside, @misses)
        if next.aside.swap_remove((kind, was)) is some(reason) { next.aside[(kind, now)] = reason }
        next.misses.swap_remove((kind, was))
        next.misses[(kind, now)] = @misses[(kind, was)]
        next.rename_partner(kind, was, :in_yard(now))
      }

      next.rejected.clear()
      for pair in @rejected {
        next.rejected.add(Pair {
          tank: if kind == :tank and pair.tank == was { now } else { pair.tank },
          lid: if kind == :lid and pair.lid == was { now } else { pair.lid },
        })
      }
    }
    :set_clearance(clearance) => next.clearance = clearance
    :confirm(pair) | :reject(pair) if not offered.has(pair) => return none
    :confirm(pair) => {
      next.fitted.add(pair)
      next.misses[(:tank, pair.tank)] = []
      next.misses[(:lid, pair.lid)] = []
    }
    :reject(pair) => {
      next.rejected.add(pair)
      for (own, partner) in [
        ((Kind.tank, pair.tank), pair.lid),
        ((Kind.lid, pair.lid), pair.tank),
      ] {
        next.misses[own].push(:in_yard(partner))
        if next.misses[own].size == 2 { next.aside[own] = :by_misses }
      }
    }
    :take_apart(pair) => if not next.fitted.swap_remove(pair) { return none }
    :set_aside(kind, piece) => {
      if not @is_unfitted(kind, piece) or @aside.has((kind, piece)) { return none }
      next.aside[(kind, piece)] = :by_hand
    }
    :same_size(kind, piece) => {
      if next.aside.swap_remove((kind, piece)) is none { return none }
      next.misses[(kind, piece)] = []
    }
    :set_on_order(tank, true) => {
      if not @pieces.has((:tank, tank)) or @on_order.has(tank) { return none }
      next.on_order.add(tank)
    }
    :set_on_order(tank, false) => if not next.on_order.swap_remove(tank) { return none }
    :ship => {
      next.fitted.clear()
      for gone in @fitted {
        for (kind, piece) in [(Kind.tank, gone.tank), (Kind.lid, gone.lid)] {
          next.pieces.swap_remove((kind, piece))
          next.misses.swap_remove((kind, piece))
          next.rename_partner(kind, piece, :shipped(piece.number))
        }

        next.on_order.swap_remove(gone.tank)
        next.rejected.retain(it => it.tank != gone.tank and it.lid != gone.lid)
      }
    }
    :clear => next = Facts { clearance: @clearance }
    :load_sample => next = facts_of(sample_stock)
  }

  next
}

fn Facts.rename_partner(edit self, kind: Kind, was: Piece, now: Partner) {
  for other, edit partners in @misses {
    for edit partner in partners {
      if other.0 != kind and partner == :in_yard(was) { partner = now }
    }
  }
}

fn Facts.is_unfitted(self, kind: Kind, piece: Piece) -> Bool {
  for pair in @fitted {
    if piece == (if kind == :tank { pair.tank } else { pair.lid }) { return false }
  }

  @pieces.has((kind, piece))
}

// The pairs that may be offered.
pub fn Facts.open_pairs(self) -> List<Pair> {
  var pairs = List<Pair>()
  for (kind, tank) in @pieces {
    for (other_kind, lid) in @pieces {
      if kind != :tank or other_kind != :lid or tank.color != lid.color { continue }
      if @rejected.has(Pair { tank, lid }) { continue }
      if @aside.has((:tank, tank)) or @aside.has((:lid, lid)) { continue }
      if not @is_unfitted(:tank, tank) or not @is_unfitted(:lid, lid) { continue }
      if @clearance.tightest <= tank.size - lid.size <= @clearance.loosest {
        pairs.push(Pair { tank, lid })
      }
    }
  }

  pairs
}
