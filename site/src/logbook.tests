import random
import ./helpers { all_plans, black, grade, stock_of, tenths }
import ./pieces { Clearance, Color, Kind, Pair, Piece }

fn random_piece(edit rng: random.Rng) -> Piece {
  color = if rng.below(5) == 0 { Color.green } else { Color.black }
  Piece { number: rng.below(6), color, size: tenths(4480 + rng.below(8) * 5) }
}

// Any change that the page could ask for, including those that will be refused.
fn random_change(edit rng: random.Rng, yard: Yard) -> Change {
  kind = Kind.all[rng.below(2)]
  piece = random_piece(edit rng)
  var choices = List.filled(14, Change.add(kind, piece))
  choices.push(:ship)
  choices.push(:set_clearance(Clearance { tightest: 0.0, loosest: tenths(1 + rng.below(40)) }))
  for pair in yard.suggested {
    choices.extend([:confirm(pair), :reject(pair), :reject(pair)])
  }

  for pair in yard.stock.fitted { choices.push(:take_apart(pair)) }
  if yard.stock.pieces(kind).get(rng.below(6)) is some(was) {
    choices.extend([:remove(kind, was), :correct(kind, was, piece)])
  }

  choices[rng.below(choices.size)]
}

// A plain model of which pairs may be offered.
fn open_pairs(yard: Yard) -> List<Pair> {
  stock = yard.stock
  var pairs = List<Pair>()
  for tank in stock.tanks {
    for lid in stock.lids {
      if tank.color != lid.color or stock.rejected.has(Pair { tank, lid }) { continue }
      if stock.fitted.any(pair => pair.tank == tank or pair.lid == lid) { continue }
      gap = tank.size - lid.size
      if stock.clearance.tightest <= gap <= stock.clearance.loosest {
        pairs.push(Pair { tank, lid })
      }
    }
  }

  pairs
}

test "all afternoon the plan is the best there is, and Undo retraces it after a reload" (
  seed: u32,
) {
  var rng = random.new(seed), book = Logbook(), past = List<Yard>()
  for _ in 0..50 {
    before = copy book.yard
    change = random_change(edit rng, before)
    book.apply(change) catch _ { continue }
    expect all_plans(open_pairs(book.yard)).map(grade).min() == grade(book.yard.suggested)
    if change is :confirm(pair) {
      expect book.yard.suggested == before.suggested.filter(other => other != pair)
    }

    past.push(before)
  }

  var reloaded = json.decode<Logbook>(json.encode(book))
  expect reloaded == book
  while past.pop() is some(yard) {
    expect reloaded.undo() is not none
    expect reloaded.yard == yard
  }

  expect reloaded.undo() is none
}

test "the last fifty changes can be undone" {
  var book = Logbook()
  for number in 1..=53 { book.apply(:add(:tank, black(number, 450.0))) }
  while book.undo() is not none {}
  expect book.yard.stock.tanks.size == 3
}

test "a saved yard that breaks a rule isn't read" {
  saved = json.encode(Logbook { yard: Yard.matched(stock_of([450.0], [448.0])) })
  expect json.try_decode<Logbook>(saved) is not none
  expect json.try_decode<Logbook>(saved.replace(`"loosest":3.0`, `"loosest":1.0`)) is none
}
