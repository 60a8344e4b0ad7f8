// The sentences that the page builds from the yard's facts.
import ./leftovers { Rescue, leftovers, nearest_spare }
import ./logbook { Step }
import ./pieces { Clearance, Kind, Pair, Piece }
import ./stock { AsidePiece, Stock }
import ./yard { Change, Yard }

pub const out_of_date = "The yard was changed in another tab. Please look again."

pub fn change(made: Change) -> Text {
  match made {
    :add(kind, piece) => "Added {piece.color.name} {kind.name} {piece.number}, {piece.size} mm."
    :correct(kind, was, _) => "Changed {kind.name} {was.number}."
    :remove(kind, piece) => "Removed {kind.name} {piece.number}."
    :set_clearance(allowed) => "Set the clearance to {clearance(allowed)}."
    :confirm(pair) => "Lid {pair.lid.number} fits tank {pair.tank.number}."
    :reject(pair) => "Lid {pair.lid.number} doesn't fit tank {pair.tank.number}."
    :take_apart(pair) => "Took lid {pair.lid.number} off tank {pair.tank.number}."
    :set_aside(kind, piece) => "Set {kind.name} {piece.number} aside."
    :same_size(kind, piece) => "{kind.label} {piece.number} is back, at the same size."
    :set_on_order(tank, true) => "Marked tank {tank.number} as on order."
    :set_on_order(tank, false) => "Took the mark off tank {tank.number}."
    :ship => "Shipped the fitted pairs."
    :clear => "Started an empty yard."
    :load_sample => "Opened the sample yard."
  }
}

// The change, and what followed from it that he might not expect.
pub fn step(last: Step, now: Yard) -> Text {
  before = last.before
  results = match last.change {
    :reject(pair) => gone_aside(pair, now) + newly_left_over(before, now)
    :set_aside(_, _) | :set_on_order(_, _) => newly_left_over(before, now)
    :correct(kind, was, piece) if before.stock.is_aside(kind, was) and piece.size != was.size =>
      ["It's back, at {piece.size} mm."] + partners_back(before, now, kind)
    :remove(kind, _) | :correct(kind, _, _) => partners_back(before, now, kind)
    else => List<Text>()
  }

  ([change(last.change)] + results).join(" ")
}

fn gone_aside(rejected: Pair, now: Yard) -> List<Text> {
  match Kind.all.filter(kind => now.stock.is_aside(kind, rejected.piece(kind))) {
    [] => []
    [kind] => ["{kind.label} {rejected.piece(kind).number} is set aside."]
    else => ["Both are set aside."]
  }
}

// Losing a lid may cost some other tank its own.
fn newly_left_over(before: Yard, now: Yard) -> List<Text> {
  leftovers(now, :tank)
    .filter(tank => before.pair_of(:tank, tank) is not none)
    .map(tank => "Tank {tank.number} is now left over.")
}

fn partners_back(before: Yard, now: Yard, at_fault: Kind) -> List<Text> {
  kind = at_fault.other()
  now.stock.in_play(kind)
    .filter(piece => before.stock.is_aside(kind, piece))
    .map(piece => "{kind.label} {piece.number} is back.")
}

pub fn clearance(allowed: Clearance) -> Text { "{allowed.tightest}–{allowed.loosest} mm" }

pub fn partner(yard: Yard, kind: Kind, piece: Piece) -> Text {
  if yard.stock.is_aside(kind, piece) { return "Aside" }
  pair = yard.pair_of(kind, piece) else return "None"
  name = if kind == :tank { "Lid {pair.lid.number}" } else { "Tank {pair.tank.number}" }
  if yard.stock.fitted.has(pair) { "{name} ✓" } else { name }
}

pub fn aside_count(count: Int) -> Text { "{count.with_noun("piece is", "pieces are")} set aside" }

pub fn missed_with(stock: Stock, aside: AsidePiece) -> Text? {
  kind = aside.kind.other()
  partners = stock.misses_of(aside.kind, aside.piece)
    .map(miss => if miss.has_shipped { "{miss.partner} (shipped)" } else { "{miss.partner}" })
  if partners.is_empty() { return none }
  "Didn't fit {if partners.size == 1 { kind.name } else { kind.plural }} {partners.join(" and ")}."
}

// The warning for a rescue range of which only the `sure` part is uncontested.
pub fn contested(range: Rescue, sure: Rescue?) -> Text? {
  part = sure else return "At any size, it may go to another tank."
  sizes = match (part.smallest > range.smallest, part.largest < range.largest) {
    (false, false) => return none
    (true, false) => "Under {part.smallest} mm"
    (false, true) => "Over {part.largest} mm"
    (true, true) => "Under {part.smallest} or over {part.largest} mm"
  }

  "{sizes}, it may go to another tank."
}

pub fn why_left_over(yard: Yard, tank: Piece) -> Text {
  (lid, flaw) = nearest_spare(yard, tank) else return "There's no spare {tank.color.name} lid."
  match flaw {
    :too_small(amount) => "Spare lid {lid.number} is {amount} mm too small."
    :too_big(amount) => "Spare lid {lid.number} is {amount} mm too big."
    :rejected => "Spare lid {lid.number} measures right, but didn't fit."
  }
}
