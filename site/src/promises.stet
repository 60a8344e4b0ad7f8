// What a change has to do to the yard. None of this calls the code that makes the change.
//
// `is_acceptable` and `is_right_outcome` are the whole story, and are all that `Yard.apply` claims.
// The rules under "What follows" are proved from them and from what's true of any Yard.
// `Logbook.apply`, which is what the page calls, claims both.
import ./misses { Miss }
import ./pieces { Kind, Pair, Piece, PieceId }
import ./plan { is_plan }
import ./sample { sample_stock }
import ./stock { Stock }
import ./yard { Change, Yard }

part proofs/promises

// Whether the change has to be accepted. Any other has to be refused.
pub spec fn is_acceptable(yard: Yard, change: Change) -> Bool {
  stock = yard.stock
  match change {
    :add(kind, piece) => every other in listed(stock, kind) { other.number != piece.number }
    :correct(kind, was, now) => is_unfitted(stock, kind, was)
      and every other in listed(stock, kind) { other == was or other.number != now.number }
    :remove(kind, piece) => is_unfitted(stock, kind, piece)
    :confirm(pair) | :reject(pair) => yard.suggested.has(pair)
    :take_apart(pair) => stock.fitted.has(pair)
    :set_aside(kind, piece) => is_unfitted(stock, kind, piece) and not is_aside(stock, kind, piece)
    :same_size(kind, piece) => listed(stock, kind).has(piece) and is_aside(stock, kind, piece)
    :set_on_order(tank, asked) => stock.tanks.has(tank) and stock.on_order.has(tank.number) != asked
    :set_clearance(_) | :ship | :clear | :load_sample => true
  }
}

// All that an accepted change does to the stock, and all that's proved of the rematch.
pub spec fn is_right_outcome(before: Stock, change: Change, after: Yard) -> Bool {
  does_just_that(before, change, after.stock)
    and after.stock.misses == misses_after(before, change)
    and after.stock.aside_by_hand == by_hand_after(before, change)
    and orders_rightly(before, change, after.stock)
    and has_most_pairs(after)
    and serves_most_orders(after)
}

// A change does what he asked for, and nothing else, to each of the facts that he has given.
pub spec fn does_just_that(before: Stock, change: Change, after: Stock) -> Bool {
  if change is :load_sample { return after == sample_stock }
  after.clearance == (if change is :set_clearance(asked) { asked } else { before.clearance })
    and every piece: Piece {
      after.tanks.has(piece) == is_listed_after(before, change, :tank, piece)
        and after.lids.has(piece) == is_listed_after(before, change, :lid, piece)
    }
    and every pair: Pair {
      after.fitted.has(pair) == is_fitted_after(before, change, pair)
        and after.rejected.has(pair) == is_rejected_after(before, change, pair)
    }
    and (change is not :correct(_, _, _) or after.rejected.size == before.rejected.size)
}

spec fn is_listed_after(before: Stock, change: Change, kind: Kind, piece: Piece) -> Bool {
  was_listed = listed(before, kind).has(piece)
  match change {
    :add(its_kind, added) if its_kind == kind => was_listed or piece == added
    :correct(its_kind, was, now) if its_kind == kind =>
      (was_listed and piece != was) or piece == now
    :remove(its_kind, removed) if its_kind == kind => was_listed and piece != removed
    :ship => is_unfitted(before, kind, piece)
    :clear => false
    else => was_listed
  }
}

spec fn is_fitted_after(before: Stock, change: Change, pair: Pair) -> Bool {
  match change {
    :confirm(confirmed) => before.fitted.has(pair) or pair == confirmed
    :take_apart(parted) => before.fitted.has(pair) and pair != parted
    :ship | :clear => false
    else => before.fitted.has(pair)
  }
}

spec fn is_rejected_after(before: Stock, change: Change, pair: Pair) -> Bool {
  was_rejected = before.rejected.has(pair)
  match change {
    :reject(rejected) => was_rejected or pair == rejected
    :correct(:tank, was, now) => (was_rejected and pair.tank != was)
      or (pair.tank == now and before.rejected.has(Pair { ..pair, tank: was }))
    :correct(:lid, was, now) => (was_rejected and pair.lid != was)
      or (pair.lid == now and before.rejected.has(Pair { ..pair, lid: was }))
    :ship => was_rejected and not has_a_fitted_piece(before, pair)
    :clear => false
    else => was_rejected
  }
}

// All the pieces that are aside by his own hand after a change.
pub spec fn by_hand_after(before: Stock, change: Change) -> [PieceId] {
  ids = before.aside_by_hand
  match change {
    :set_aside(kind, piece) => ids + [PieceId { kind, number: piece.number }]
    :correct(kind, was, now) if now.size == was.size => ids.map(id => {
      if id == PieceId { kind, number: was.number } {
        PieceId { kind, number: now.number }
      } else {
        id
      }
    })
    :correct(kind, piece, _) | :remove(kind, piece) | :same_size(kind, piece) =>
      ids.filter(id => id != PieceId { kind, number: piece.number })
    :clear | :load_sample => []
    else => ids
  }
}

// All the misses that there are after a change.
pub spec fn misses_after(before: Stock, change: Change) -> [Miss] {
  misses = before.misses
  match change {
    :reject(pair) => misses + [
      Miss { piece: PieceId { kind: :tank, number: pair.tank.number }, partner: pair.lid.number },
      Miss { piece: PieceId { kind: :lid, number: pair.lid.number }, partner: pair.tank.number },
    ]
    :confirm(pair) => without_its_own(without_its_own(misses, :tank, pair.tank), :lid, pair.lid)
    :same_size(kind, piece) => without_its_own(misses, kind, piece)
    :correct(kind, was, now) if now.size == was.size => misses.map(miss => Miss {
      ..miss,
      piece: if is_its_own(miss, kind, was) {
        PieceId { kind, number: now.number }
      } else {
        miss.piece
      },
      partner: if is_with(miss, kind, was) { now.number } else { miss.partner },
    })
    :correct(kind, piece, _) | :remove(kind, piece) =>
      without_its_own(misses, kind, piece).filter(miss => not is_with(miss, kind, piece))
    :ship => misses.map(miss => Miss {
      ..miss,
      has_shipped: miss.has_shipped
        or before.fitted.any(
          pair => is_with(miss, :tank, pair.tank) or is_with(miss, :lid, pair.lid)
        ),
    })
    :clear | :load_sample => []
    :add(_, _) | :set_aside(_, _) | :set_on_order(_, _) | :set_clearance(_) | :take_apart(_) =>
      misses
  }
}

spec fn without_its_own(misses: [Miss], kind: Kind, piece: Piece) -> [Miss] {
  misses.filter(miss => not is_its_own(miss, kind, piece))
}

spec fn is_its_own(miss: Miss, kind: Kind, piece: Piece) -> Bool {
  miss.piece == PieceId { kind, number: piece.number }
}

spec fn is_with(miss: Miss, kind: Kind, piece: Piece) -> Bool {
  miss.piece.kind != kind and miss.partner == piece.number and not miss.has_shipped
}

// A tank goes on order, or comes off it, just as it should.
pub spec fn orders_rightly(before: Stock, change: Change, after: Stock) -> Bool {
  every tank in after.tanks {
    after.on_order.has(tank.number) == is_on_order_after(before, change, tank)
  }
}

spec fn is_on_order_after(before: Stock, change: Change, tank: Piece) -> Bool {
  match change {
    :set_on_order(named, asked) if named == tank => asked
    :add(:tank, added) if added == tank => false
    :correct(:tank, was, now) if now == tank => before.on_order.has(was.number)
    :clear | :load_sample => false
    else => before.on_order.has(tank.number)
  }
}

// No other way to pair the pieces that aren't fitted or aside has more pairs.
pub spec fn has_most_pairs(yard: Yard) -> Bool {
  every other: List<Pair> {
    if is_plan(yard.stock, other) { other.size <= yard.suggested.size }
  }
}

// Nor does any other way give a lid to more tanks on order.
pub spec fn serves_most_orders(yard: Yard) -> Bool {
  every other: List<Pair> {
    if is_plan(yard.stock, other) {
      orders_served(yard.stock, other) <= orders_served(yard.stock, yard.suggested)
    }
  }
}

pub spec fn orders_served(stock: Stock, pairs: [Pair]) -> Int {
  pairs.count(pair => stock.on_order.has(pair.tank.number))
}

spec fn listed(stock: Stock, kind: Kind) -> [Piece] {
  if kind == :tank { stock.tanks } else { stock.lids }
}

// Whether the piece is in the yard, and isn't in a fitted pair.
spec fn is_unfitted(stock: Stock, kind: Kind, piece: Piece) -> Bool {
  listed(stock, kind).has(piece) and every pair in stock.fitted {
    piece != (if kind == :tank { pair.tank } else { pair.lid })
  }
}

pub spec fn is_aside(stock: Stock, kind: Kind, piece: Piece) -> Bool {
  id = PieceId { kind, number: piece.number }
  is_aside_by_hand(stock, kind, piece) or stock.misses.count(miss => miss.piece == id) >= 2
}

spec fn is_aside_by_hand(stock: Stock, kind: Kind, piece: Piece) -> Bool {
  stock.aside_by_hand.has(PieceId { kind, number: piece.number })
}

spec fn has_a_fitted_piece(stock: Stock, pair: Pair) -> Bool {
  any fitted in stock.fitted { fitted.tank == pair.tank or fitted.lid == pair.lid }
}

// ---- What follows ----

// No lid is promised to two tanks, and no tank is promised two lids.
pub spec fn promises_no_piece_twice(yard: Yard) -> Bool {
  promised = yard.stock.fitted + yard.suggested
  every i, a in promised {
    every j, b in promised {
      i == j or (a.lid.number != b.lid.number and a.tank.number != b.tank.number)
    }
  }
}

// No suggested pair mixes colors or falls outside the clearance.
pub spec fn suggests_only_what_fits(yard: Yard) -> Bool {
  clearance = yard.stock.clearance
  every pair in yard.suggested {
    pair.tank.color == pair.lid.color
      and pair.lid.size + clearance.tightest <= pair.tank.size <= pair.lid.size + clearance.loosest
  }
}

pub spec fn suggests_nothing_rejected(yard: Yard) -> Bool {
  every pair in yard.stock.rejected { not yard.suggested.has(pair) }
}

// Nothing counts as fitted or rejected unless he said so.
pub spec fn invents_no_answer(before: Stock, change: Change, after: Stock) -> Bool {
  every pair in after.fitted { before.fitted.has(pair) or change == :confirm(pair) }
    and if change is :correct(_, _, _) {
      after.rejected.size == before.rejected.size
    } else {
      every pair in after.rejected { before.rejected.has(pair) or change == :reject(pair) }
    }
}

// A confirmed pair stays put, until he takes it apart, ships it or starts another yard.
pub spec fn keeps_fitted(before: Stock, change: Change, after: Stock) -> Bool {
  every pair in before.fitted {
    after.fitted.has(pair) or change == :take_apart(pair) or change is :ship | :clear | :load_sample
  }
}

// A rejection is remembered, until he ships its tank or its lid, or starts another yard. It also
// follows a piece that he corrects.
pub spec fn keeps_rejections(before: Stock, change: Change, after: Stock) -> Bool {
  every pair in before.rejected {
    match change {
      :clear | :load_sample => true
      :ship => after.rejected.has(pair) or has_a_fitted_piece(before, pair)
      :correct(:tank, was, tank) if pair.tank == was => after.rejected.has(Pair { ..pair, tank })
      :correct(:lid, was, lid) if pair.lid == was => after.rejected.has(Pair { ..pair, lid })
      else => after.rejected.has(pair)
    }
  }
}

// A piece goes aside, or comes back, just as it should.
pub spec fn sets_aside_rightly(before: Stock, change: Change, after: Stock) -> Bool {
  every kind: Kind {
    every piece in listed(after, kind) {
      is_aside(after, kind, piece) == is_aside_after(before, change, kind, piece)
    }
  }
}

spec fn is_aside_after(before: Stock, change: Change, kind: Kind, piece: Piece) -> Bool {
  was_aside = is_aside(before, kind, piece)
  match change {
    :reject(pair) if pair.piece(kind) == piece => any miss in before.misses {
      is_its_own(miss, kind, piece)
    }
    :set_aside(its_kind, it) if its_kind == kind and it == piece => true
    :same_size(its_kind, it) | :add(its_kind, it) if its_kind == kind and it == piece => false
    :correct(its_kind, was, now) if its_kind == kind and now == piece =>
      now.size == was.size and is_aside(before, kind, was)
    :correct(its_kind, was, now) if now.size != was.size =>
      was_aside and not is_freed(before, kind, piece, its_kind, was)
    :remove(its_kind, removed) => was_aside and not is_freed(before, kind, piece, its_kind, removed)
    :clear | :load_sample => false
    else => was_aside
  }
}

// Whether a piece missed with the one that was at fault, and wasn't set aside by hand.
spec fn is_freed(stock: Stock, kind: Kind, piece: Piece, its_kind: Kind, at_fault: Piece) -> Bool {
  not is_aside_by_hand(stock, kind, piece) and any miss in stock.misses {
    is_its_own(miss, kind, piece) and is_with(miss, its_kind, at_fault)
  }
}
