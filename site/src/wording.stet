// The sentences that the page builds from the yard's facts.
import ./leftovers { leftovers, nearest_spare }
import ./logbook { Step }
import ./pieces { Clearance, Kind, Piece }
import ./yard { Change, Yard }

pub const out_of_date = "The yard was changed in another tab. Please look again."

pub fn change(made: Change) -> Text {
  match made {
    :add(kind, piece) => "Added {piece.color.name} {kind.name} {piece.number}, {piece.size} mm."
    :correct(kind, was, _) => "Changed {kind.name} {was.number}."
    :remove(kind, piece) => "Removed {kind.name} {piece.number}."
    :set_clearance(allowed) => "Set the clearance to {clearance(allowed)}."
    :confirm(pair) => "Lid {pair.lid.number} fits tank {pair.tank.number}."
    :reject(pair) => "Lid {pair.lid.number} doesn't fit tank {pair.tank.number}."
    :take_apart(pair) => "Took lid {pair.lid.number} off tank {pair.tank.number}."
    :set_aside(kind, piece) => "Set {kind.name} {piece.number} aside."
    :same_size(kind, piece) => "{kind.label} {piece.number} is back, at the same size."
    :ship => "Shipped the fitted pairs."
    :clear => "Started an empty yard."
    :load_sample => "Opened the sample yard."
  }
}

// A rejection may cost some other tank its lid, so this names any tank that it has left over.
pub fn step(last: Step, now: Yard) -> Text {
  var text = change(last.change)
  if last.change is :reject(_) {
    for tank in leftovers(now, :tank) {
      if last.before.pair_of(:tank, tank) is not none {
        text.add(" Tank {tank.number} is now left over.")
      }
    }
  }

  text
}

pub fn clearance(allowed: Clearance) -> Text { "{allowed.tightest}–{allowed.loosest} mm" }

pub fn partner(yard: Yard, kind: Kind, piece: Piece) -> Text {
  pair = yard.pair_of(kind, piece) else return "None"
  name = if kind == :tank { "Lid {pair.lid.number}" } else { "Tank {pair.tank.number}" }
  if yard.stock.fitted.has(pair) { "{name} ✓" } else { name }
}

pub fn why_left_over(yard: Yard, tank: Piece) -> Text {
  (lid, flaw) = nearest_spare(yard, tank) else return "There's no spare {tank.color.name} lid."
  match flaw {
    :too_small(amount) => "Spare lid {lid.number} is {amount} mm too small."
    :too_big(amount) => "Spare lid {lid.number} is {amount} mm too big."
    :rejected => "Spare lid {lid.number} measures right, but didn't fit."
  }
}
