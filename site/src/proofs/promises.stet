part of promises

// The rules about a change follow from the whole story.
pub proof fn rules_follow(before: Yard, change: Change, after: Yard) {
  require is_acceptable(before, change) and is_right_outcome(before.stock, change, after)
  claim keeps_fitted(before.stock, change, after.stock)
  claim keeps_rejections(before.stock, change, after.stock)
  claim invents_no_answer(before.stock, change, after.stock)
  claim sets_aside_rightly(before.stock, change, after.stock)

  aside_follows(before, change, after.stock)
}

// Which pieces are aside follows from what becomes of the misses, and of those set aside by hand.
proof fn aside_follows(before: Yard, change: Change, after: Stock) {
  require is_acceptable(before, change) and does_just_that(before.stock, change, after)
  require after.misses == misses_after(before.stock, change)
  require after.aside_by_hand == by_hand_after(before.stock, change)
  claim sets_aside_rightly(before.stock, change, after)

  prove every kind: Kind {
    every piece in listed(after, kind) {
      is_aside(after, kind, piece) == is_aside_after(before.stock, change, kind, piece)
    }
  } by {
    one_follows(before, change, after, kind, piece)
  }
}

proof fn one_follows(yard: Yard, change: Change, after: Stock, kind: Kind, piece: Piece) {
  spec before = yard.stock

  require is_acceptable(yard, change) and listed(after, kind).has(piece)
  require change is :load_sample or is_listed_after(before, change, kind, piece)
  require after.misses == misses_after(before, change)
  require after.aside_by_hand == by_hand_after(before, change)

  claim is_aside(after, kind, piece) == is_aside_after(before, change, kind, piece)

  id = PieceId { kind, number: piece.number }
  had = before.misses.count(miss => miss.piece == id)
  has = after.misses.count(miss => miss.piece == id)
  match change {
    :reject(pair) => { prove has == had + Int(pair.piece(kind) == piece) }
    :confirm(pair) => {
      loses_its_own(before.misses, id, :tank, pair.tank)
      loses_its_own(without_its_own(before.misses, :tank, pair.tank), id, :lid, pair.lid)
      prove (id == pair.id(kind)) == (pair.piece(kind) == piece)
      prove has == if pair.piece(kind) == piece { 0 } else { had }
    }
    :correct(its_kind, was, now) if now.size == was.size => {
      earlier = if its_kind == kind and now == piece {
        PieceId { kind, number: was.number }
      } else {
        id
      }

      prove every i, miss in before.misses {
        (after.misses[i].piece == id) == (miss.piece == earlier)
      }

      prove has == before.misses.count(miss => miss.piece == earlier)
      prove after.aside_by_hand.has(id) == before.aside_by_hand.has(earlier)
    }
    :correct(its_kind, at_fault, _) | :remove(its_kind, at_fault) => {
      loses_misses(before.misses, id, its_kind, at_fault)
      prove had <= 2
      prove after.aside_by_hand.has(id)
        == (before.aside_by_hand.has(id) and id != at_fault.id(its_kind))
      if change is :correct(_, _, now) and its_kind == kind and now == piece {
        prove has == 0 and not after.aside_by_hand.has(id)
      } else {
        prove id != at_fault.id(its_kind)
        prove (has < had) == any miss in before.misses {
          is_its_own(miss, kind, piece) and is_with(miss, its_kind, at_fault)
        }
      }
    }
    :same_size(its_kind, checked) => {
      prove has == if its_kind == kind and checked == piece { 0 } else { had }
    }
    else => {}
  }
}

proof fn loses_its_own(misses: [Miss], id: PieceId, kind: Kind, piece: Piece) {
  claim without_its_own(misses, kind, piece).count(miss => miss.piece == id)
    == if id == piece.id(kind) { 0 } else { misses.count(miss => miss.piece == id) }
}

proof fn loses_misses(misses: [Miss], id: PieceId, kind: Kind, at_fault: Piece) {
  spec left =
    without_its_own(misses, kind, at_fault).filter(miss => not is_with(miss, kind, at_fault))
  spec lost = misses.count(miss => miss.piece == id and is_with(miss, kind, at_fault))
  claim left.count(miss => miss.piece == id)
    == if id == at_fault.id(kind) { 0 } else { misses.count(miss => miss.piece == id) - lost }
}
