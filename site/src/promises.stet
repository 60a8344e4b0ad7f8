// What a change has to do to the yard. `Yard.apply` claims these, and so does `Logbook.apply`,
// which is what the page calls. None of them calls the code that makes the change.
import ./pieces { Pair }
import ./plan { is_plan }
import ./stock { Stock }
import ./yard { Change, Yard }

// A confirmed pair stays put, until he takes it apart, ships it or starts another yard.
pub spec fn keeps_fitted(before: Stock, change: Change, after: Stock) -> Bool {
  every pair in before.fitted {
    after.fitted.has(pair) or change == :take_apart(pair) or change is :ship | :clear | :load_sample
  }
}

// A rejection is remembered, until he ships its tank or its lid, or starts another yard. It also
// follows a piece that he corrects.
pub spec fn keeps_rejections(before: Stock, change: Change, after: Stock) -> Bool {
  every pair in before.rejected {
    match change {
      :clear | :load_sample => true
      :ship => after.rejected.has(pair) or names_a_fitted_piece(before, pair)
      :correct(:tank, was, tank) if pair.tank == was => after.rejected.has(Pair { ..pair, tank })
      :correct(:lid, was, lid) if pair.lid == was => after.rejected.has(Pair { ..pair, lid })
      else => after.rejected.has(pair)
    }
  }
}

spec fn names_a_fitted_piece(stock: Stock, pair: Pair) -> Bool {
  any fitted in stock.fitted {
    fitted.tank.number == pair.tank.number or fitted.lid.number == pair.lid.number
  }
}

// No other way to pair the pieces that aren't fitted has more pairs.
pub spec fn has_most_pairs(yard: Yard) -> Bool {
  every other: List<Pair> {
    if is_plan(yard.stock, other) { other.size <= yard.suggested.size }
  }
}
