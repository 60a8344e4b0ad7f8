import random
import ./helpers { all_plans, black, grade, stock_of, tenths }
import ./model { Facts, facts_of }
import ./pieces { Clearance, Color, Kind, Pair, Piece }
import ./stock { Stock }

fn random_piece(edit rng: random.Rng) -> Piece {
  color = if rng.below(5) == 0 { Color.green } else { Color.black }
  Piece { number: rng.below(6), color, size: tenths(4480 + rng.below(8) * 5) }
}

// Any change that the page could ask for, including those that will be refused.
fn random_change(edit rng: random.Rng, yard: Yard) -> Change {
  if rng.below(300) == 0 {
    return if rng.below(3) == 0 { :load_sample } else { :clear }
  }

  kind = Kind.all[rng.below(2)]
  piece = random_piece(edit rng)
  var choices = List.filled(14, Change.add(kind, piece))
  choices.push(:ship)
  choices.push(:set_clearance(Clearance { tightest: 0.0, loosest: tenths(1 + rng.below(40)) }))
  for pair in yard.suggested {
    choices.extend([:confirm(pair), :reject(pair), :reject(pair)])
  }

  for pair in yard.stock.fitted { choices.push(:take_apart(pair)) }
  if yard.stock.pieces(kind).get(rng.below(6)) is some(was) {
    choices.extend([:remove(kind, was), :correct(kind, was, piece)])
    choices.push(:correct(kind, was, Piece { ..piece, size: was.size }))
    choices.extend([:set_aside(kind, was), :same_size(kind, was), :same_size(kind, was)])
  }

  if yard.stock.tanks.get(rng.below(6)) is some(tank) {
    choices.extend([
      :set_on_order(tank, true),
      :set_on_order(tank, true),
      :set_on_order(tank, false),
    ])
  }

  choices[rng.below(choices.size)]
}

// The facts and the yard as they were before a change.
data Earlier { facts: Facts, yard: Yard }

test "all afternoon the facts are his, the plan is the best there is, and Undo retraces both" (
  seed: u32,
) {
  var rng = random.new(seed), book = Logbook(), facts = Facts {}
  var past = List<Earlier>(), asked = List<Change>()
  for _ in 0..300 {
    if rng.below(25) == 0 and past.pop() is some(earlier) {
      expect book.undo() is not none
      expect book.yard == earlier.yard
      facts = earlier.facts
    }

    if rng.below(10) == 0 { book.skip() }
    if rng.below(10) == 0 { book.skip_check() }

    // A tab that's out of date may ask for any earlier change again.
    before = copy book.yard
    asked.push(random_change(edit rng, before))
    change = asked[if rng.below(8) == 0 { rng.below(asked.size) } else { asked.size - 1 }]
    expected = facts.after(change, before.suggested)
    book.apply(change) catch _ {
      expect expected is none and book.yard == before
      continue
    }

    expect expected == facts_of(book.yard.stock)
    past.push(Earlier { facts, yard: before })
    if past.size > 50 { _ = past.remove(0) }
    facts = expected else panic("the change was acceptable")

    // Colors don't compete, and taking one at a time keeps the sample within the model's reach.
    open_pairs = facts.open_pairs()
    on_order = book.yard.stock.tanks.filter(tank => facts.on_order.has(tank)).map(it => it.number)
    for color in Color.all {
      plans = all_plans(open_pairs.filter(pair => pair.tank.color == color))
      chosen = book.yard.suggested.filter(pair => pair.tank.color == color)
      expect chosen.all(pair => open_pairs.has(pair))
      expect plans.map(plan => grade(plan, on_order: on_order)).min()
        == grade(chosen, on_order: on_order)
    }

    if change is :confirm(pair) {
      expect book.yard.suggested == before.suggested.filter(other => other != pair)
    }
  }

  var reloaded = json.decode<Logbook>(json.encode(book))
  expect reloaded == book
  while past.pop() is some(earlier) {
    expect reloaded.undo() is not none
    expect reloaded.yard == earlier.yard
  }

  expect reloaded.undo() is none
}

// Which pieces are paired, by their places in the lists, which a correction doesn't change.
fn places(stock: Stock, pairs: [Pair]) -> Set<(Size?, Size?)> {
  Set.of(pairs.map(pair => (stock.tanks.find(pair.tank), stock.lids.find(pair.lid))))
}

test "a correction moves no more pairs than it has to, and one of just a number moves none" (
  seed: u32,
) {
  var rng = random.new(seed), book = Logbook()
  for _ in 0..150 {
    book.apply(random_change(edit rng, book.yard)) catch _ { continue }
    before = copy book.yard
    kind = Kind.all[rng.below(2)]
    was = before.stock.pieces(kind).get(rng.below(6)) else continue
    other = random_piece(edit rng)
    is_just_a_number = rng.below(2) == 0
    now = if is_just_a_number { Piece { ..was, number: other.number } } else { other }
    book.apply(:correct(kind, was, now)) catch _ { continue }

    (stock, suggested) = (copy book.yard.stock, copy book.yard.suggested)
    (had, has) = (places(before.stock, before.suggested), places(stock, suggested))
    if is_just_a_number {
      // It may have become the twin of a removed piece, and a rejected pair is never offered.
      is_rejected = places(stock, stock.rejected).any(pair => had.has(pair))
      expect is_rejected or has == had
    }

    if stock.tanks.size > 6 { continue }
    best = grade(suggested, on_order: stock.on_order)
    for plan in all_plans(facts_of(stock).open_pairs()) {
      if grade(plan, on_order: stock.on_order) != best { continue }
      expect places(stock, plan).count(pair => had.has(pair)) <= has.count(pair => had.has(pair))
    }
  }
}

test "a number that makes a pair one that he has rejected does part it" {
  (tank, lid) = (black(1, 450.0), black(11, 449.0))
  var book = Logbook()
  book.apply(:add(:tank, tank))
  book.apply(:add(:lid, lid))
  book.apply(:reject(Pair { tank, lid }))
  book.apply(:remove(:lid, lid))
  book.apply(:add(:lid, black(12, 449.0)))
  expect book.yard.suggested.size == 1
  book.apply(:correct(:lid, black(12, 449.0), lid))
  expect book.yard.suggested.is_empty()
}

test "the last fifty changes can be undone" {
  var book = Logbook()
  for number in 1..=53 { book.apply(:add(:tank, black(number, 450.0))) }
  while book.undo() is not none {}
  expect book.yard.stock.tanks.size == 3
}

test "a book that has room fits in a browser's storage, whatever its yard is full of" {
  (count, state) =
    (each(1, 200, 400, 1000), each("spare", "suggested", "fitted", "rejected", "aside"))
  var stock = Stock(Clearance { tightest: 0.0, loosest: 0.0 })
  for i in 0..count {
    tank = black(9000 + i, tenths(19000 + i))
    lid = Piece { ..tank, color: if state == "spare" { :white } else { :black } }
    stock.add(:tank, tank)
    stock.add(:lid, lid)
    stock.set_on_order(tank, true)
    if state == "fitted" { stock.confirm(Pair { tank, lid }) }
    if state == "rejected" or state == "aside" {
      stock.reject(Pair { tank, lid })
      for (kind, piece) in [(Kind.tank, tank), (Kind.lid, lid)] {
        stock.set_aside(kind, piece)
        if state == "rejected" { stock.bring_back(kind, piece) }
      }
    }
  }

  yard = Yard.matched(stock)
  var steps = List.filled(50, Step { change: :ship, before: yard })
  while not has_room(yard, steps) { _ = steps.pop() }
  expect json.encode(Logbook { yard, steps }).size < 4_500_000
  expect (steps.size == 50) == (count <= if state == "aside" { 200 } else { 400 })
}

test "a book that has room fits in a browser's storage when it's mostly misses" {
  var stock = Stock()
  kind = each(Kind.tank, Kind.lid)
  sound = Pair { tank: black(9999, 1999.9), lid: black(9999, 1999.0) }
  for number in 9000..9650 {
    piece = Piece { ..sound.piece(kind), number }
    stock.add(kind, piece)
    if kind == :tank { stock.set_on_order(piece, true) }
    for _ in 0..2 {
      for its_kind in Kind.all { stock.add(its_kind, sound.piece(its_kind)) }
      stock.reject(sound.corrected(kind, sound.piece(kind), piece))
      stock.confirm(sound)
      stock.ship()
    }
  }

  yard = Yard.matched(stock)
  steps = List.filled(50, Step { change: :ship, before: yard })
  expect stock.aside_pieces().size == 650 and has_room(yard, steps)
  expect json.encode(Logbook { yard, steps }).size < 4_500_000
}

test "a saved yard that breaks a rule isn't read" {
  saved = json.encode(Logbook { yard: Yard.matched(stock_of([450.0], [448.0])) })
  expect json.try_decode<Logbook>(saved) is not none
  expect json.try_decode<Logbook>(saved.replace(`"loosest":3.0`, `"loosest":1.0`)) is none
}
