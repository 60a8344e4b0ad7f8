// The stock together with its suggested pairs. Every change to either goes through `Yard.apply`.
import json { Json }
import ./pieces { ChalkNumber, Clearance, Kind, Pair, Piece, PieceId }
import ./plan { best_plan, is_plan }
import ./promises
import ./sample { sample_stock }
import ./stock { AsidePiece, Refusal, Stock }

pub type Change =
  | add(Kind, Piece)
  | correct(kind: Kind, was: Piece, now: Piece)
  | remove(Kind, Piece)
  | set_clearance(Clearance)
  | confirm(Pair)
  | reject(Pair)
  | take_apart(Pair)
  | set_aside(Kind, Piece)
  | same_size(Kind, Piece)
  | set_on_order(tank: Piece, is_on_order: Bool)
  | ship
  | clear
  | load_sample

pub type Yard {
  pub readonly stock: Stock,
  pub readonly suggested: List<Pair> = [],

  // The number of the tank that he has worked his way up to.
  place: ChalkNumber = 0,

  // The piece that he has skipped to on Check.
  check_place: PieceId? = none,
}
  claim is_plan(@stock, @suggested)
  claim every method except [apply] { @stock == old @stock and @suggested == old @suggested }

pub Change is Json
pub Yard is Json

// What must never happen, in words that don't lean on the functions which prevent it.
pub proof fn does_no_harm(yard: Yard) {
  spec promised = yard.stock.fitted + yard.suggested

  claim promises.promises_no_piece_twice(yard)
  claim promises.suggests_only_what_fits(yard)
  claim promises.suggests_nothing_rejected(yard)

  // A suggested pair is of pieces that are in the yard, just as they were entered.
  claim every pair in yard.suggested {
    yard.stock.tanks.has(pair.tank) and yard.stock.lids.has(pair.lid)
  }

  // A piece that's waiting on Check is in no pair, and nor is one with two misses.
  claim every pair in promised {
    every aside in yard.stock.aside_pieces() { pair.piece(aside.kind) != aside.piece }
  }

  claim every i, a in yard.stock.misses {
    every j, b in yard.stock.misses {
      i == j
        or a.piece != b.piece
        or every pair in promised { pair.piece(a.piece.kind).number != a.piece.number }
    }
  }
}

// A tank on order is never left over while a lid that would do for it goes to one that isn't.
pub proof fn orders_get_lids_first(yard: Yard, tank: Piece, taken: Pair) {
  require promises.serves_most_orders(yard)
  require yard.stock.on_order.has(tank.number)
    and every pair in yard.suggested { pair.tank != tank }
  require yard.suggested.has(taken) and yard.stock.allows(Pair { ..taken, tank })
  claim yard.stock.on_order.has(taken.tank.number)

  // Otherwise, handing it that lid would serve one more order.
  swapped = yard.suggested.map(pair => if pair == taken { Pair { ..taken, tank } } else { pair })
  prove is_plan(yard.stock, swapped)
}

pub fn Yard.new() -> Yard { Yard { stock: Stock() } }

pub fn Yard.matched(take stock: Stock) -> Yard { Yard { suggested: best_plan(stock, []), stock } }

pub fn Yard.apply(edit self, change: Change) {
  claim succeeds == promises.is_acceptable(old self, change)
  claim if fails { self == old self } else { promises.is_right_outcome(old @stock, change, self) }

  var stock = copy @stock, place = @place
  match change {
    :add(kind, piece) => stock.add(kind, piece)
    :correct(kind, was, now) => stock.correct(kind, was, now)
    :remove(kind, piece) => stock.remove(kind, piece)
    :set_clearance(clearance) => stock.set_clearance(clearance)
    :confirm(pair) | :reject(pair) => {
      if not @suggested.has(pair) { fail Refusal.out_of_date }
      if change is :confirm(_) { stock.confirm(pair) } else { stock.reject(pair) }
      place = pair.tank.number
    }
    :take_apart(pair) => stock.take_apart(pair)
    :set_aside(kind, piece) => stock.set_aside(kind, piece)
    :same_size(kind, piece) => stock.bring_back(kind, piece)
    :set_on_order(tank, is_on_order) => stock.set_on_order(tank, is_on_order)
    :ship => {
      stock.ship()
      place = 0
    }
    :clear => (stock, place) = (Stock(stock.clearance), 0)
    :load_sample => (stock, place) = (sample_stock, 0)
  }

  // Every refusal has been made by now.
  prove promises.is_acceptable(self, change)

  // The proof is steadier if it settles the stock before it comes to the rematch.
  prove promises.does_just_that(@stock, change, stock)
  prove promises.orders_rightly(@stock, change, stock)

  // Check starts from the top whenever it gets another piece.
  check_place = if stock.aside_pieces().size > @stock.aside_pieces().size {
    none
  } else {
    @check_place
  }

  self = Yard {
    suggested: best_plan(stock, carried_over(@suggested, change)),
    stock,
    place,
    check_place,
  }
}

// A corrected piece is still the same one, so the matcher should know it in its earlier
// suggestions.
fn carried_over(suggested: [Pair], change: Change) -> List<Pair> {
  :correct(kind, was, now) = change else return suggested
  suggested.map(pair => pair.corrected(kind, was, now))
}

// The fitted or suggested pair that this piece is in.
pub fn Yard.pair_of(self, kind: Kind, piece: Piece) -> Pair? {
  @pairs().first_where(pair => pair.piece(kind) == piece)
}

pub fn Yard.pairs(self) -> List<Pair> { @stock.fitted + @suggested }

// The pair to try now. After the highest tank, it goes round to any that were skipped.
pub fn Yard.instruction(self) -> Pair? {
  claim (result is none) == @suggested.is_empty()
  claim if result is some(pair) { @suggested.has(pair) }

  @suggested.get(@position())
}

// Moves on to the next pair, without an answer for this one.
pub fn Yard.skip(edit self) {
  if @suggested.is_empty() { return }
  @go_to(@suggested[(@position() + 1) % @suggested.size].tank.number)
}

pub fn Yard.go_to(edit self, tank: ChalkNumber) { @place = tank }

fn Yard.position(self) -> Size {
  @suggested.find_where(pair => pair.tank.number >= @place) else 0
}

// The piece to measure now. After the last, it goes round to any that were skipped.
pub fn Yard.to_check(self) -> AsidePiece? {
  claim (result is none) == @stock.aside_pieces().is_empty()
  claim if result is some(aside) { @stock.aside_pieces().has(aside) }

  aside_pieces = @stock.aside_pieces()
  aside_pieces.get(@check_position(aside_pieces))
}

pub fn Yard.skip_check(edit self) {
  aside_pieces = @stock.aside_pieces()
  if aside_pieces.is_empty() { return }
  next = aside_pieces[(@check_position(aside_pieces) + 1) % aside_pieces.size]
  @check_place = next.piece.id(next.kind)
}

fn Yard.check_position(self, aside_pieces: [AsidePiece]) -> Size {
  place = @check_place else return 0
  aside_pieces.find_where(it => (Int(it.kind), it.piece.number) >= (Int(place.kind), place.number))
    else 0
}
