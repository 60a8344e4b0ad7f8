// The facts that the yard hand has given: what he measured, what he allows, and what he has tried.
import json { Json }
import ./misses { Miss, count_misses, misses_to_go_aside, renumbering_keeps_counts }
import ./pieces {
  ChalkNumber, Clearance, Kind, PieceId, Pair, Piece, share_nothing, usual_clearance,
}
import ./promises

pub type Refusal = number_taken | is_fitted | out_of_date

pub data AsidePiece { kind: Kind, piece: Piece }

pub type Stock {
  pub readonly tanks: List<Piece> = [],
  pub readonly lids: List<Piece> = [],
  pub readonly clearance: Clearance = usual_clearance,
  pub readonly fitted: List<Pair> = [],
  pub readonly rejected: List<Pair> = [],
  pub readonly misses: List<Miss> = [],
  pub readonly aside_by_hand: List<PieceId> = [],
  pub readonly on_order: List<ChalkNumber> = [],
}
  claim have_own_numbers(@tanks) and have_own_numbers(@lids)
  // The fitted pairs are made of pieces in the yard, and no piece is in two of them.
  // allow(slow-guard): each piece is entered by hand, so there are a few hundred at most.
  claim every pair in @fitted { @tanks.has(pair.tank) and @lids.has(pair.lid) }
  claim share_nothing(@fitted)
  // Only a piece that's in the yard, and isn't fitted, can have a miss or be aside.
  // allow(slow-guard): there are at most two misses for each piece.
  claim every miss in @misses { is_unfitted(miss.piece, @tanks, @lids, @fitted) }
    and every id in @aside_by_hand { is_unfitted(id, @tanks, @lids, @fitted) }
  // Once a piece is aside, it gets no more misses, and isn't set aside again.
  // allow(slow-guard): there are at most two misses for each piece.
  claim every miss in @misses {
    count_misses(@misses, miss.piece) <= if @aside_by_hand.has(miss.piece) { 1 } else { 2 }
  } and every id in @aside_by_hand { @aside_by_hand.count(other => other == id) == 1 }
  // Only a tank that's in the yard can be on order, so a new one never inherits an order.
  // allow(slow-guard): each tank is put on order by hand, so there are a few hundred at most.
  claim every number in @on_order { @tanks.any(tank => tank.number == number) }

pub Stock is Json

// A chalked number names just one tank, or one lid.
fn have_own_numbers(pieces: [Piece]) -> Bool {
  every j in 0..pieces.size {
    every i in 0..j { pieces[i].number != pieces[j].number }
  }
}

fn is_unfitted(id: PieceId, tanks: [Piece], lids: [Piece], fitted: [Pair]) -> Bool {
  pieces = if id.kind == :tank { tanks } else { lids }
  pieces.any(piece => piece.number == id.number) and fitted.all(pair => pair.id(id.kind) != id)
}

pub fn Stock.new(clearance: Clearance = usual_clearance) -> Stock { Stock { clearance } }

pub fn Stock.pieces(self, kind: Kind) -> [Piece] {
  match kind {
    :tank => @tanks
    :lid => @lids
  }
}

pub fn Stock.has_number(self, kind: Kind, number: ChalkNumber) -> Bool {
  @pieces(kind).any(piece => piece.number == number)
}

pub fn Stock.is_fitted(self, kind: Kind, piece: Piece) -> Bool {
  @fitted.any(pair => pair.piece(kind).number == piece.number)
}

pub fn Stock.is_on_order(self, tank: Piece) -> Bool { @on_order.has(tank.number) }

pub fn Stock.misses_of(self, kind: Kind, piece: Piece) -> List<Miss> {
  @misses.filter(miss => miss.piece == piece.id(kind))
}

pub fn Stock.is_aside(self, kind: Kind, piece: Piece) -> Bool {
  claim result == promises.is_aside(self, kind, piece)

  id = piece.id(kind)
  @aside_by_hand.has(id) or count_misses(@misses, id) >= misses_to_go_aside
}

// The tanks that are aside and then the lids, by number.
pub fn Stock.aside_pieces(self) -> List<AsidePiece> {
  claim every aside: AsidePiece {
    result.has(aside)
      == (@pieces(aside.kind).has(aside.piece) and promises.is_aside(self, aside.kind, aside.piece))
  }

  @aside_of(:tank) + @aside_of(:lid)
}

pub fn Stock.aside_of(self, kind: Kind) -> List<AsidePiece> {
  @pieces(kind)
    .filter(piece => @is_aside(kind, piece))
    .sorted_by(piece => piece.number)
    .map(piece => AsidePiece { kind, piece })
}

// The pieces that are to be matched.
pub fn Stock.in_play(self, kind: Kind) -> List<Piece> {
  @pieces(kind).filter(piece => not @is_fitted(kind, piece) and not @is_aside(kind, piece))
}

// Whether this pair may be suggested.
pub fn Stock.allows(self, pair: Pair) -> Bool {
  pair.fits(@clearance)
    and @tanks.has(pair.tank)
    and @lids.has(pair.lid)
    and not @is_fitted(:tank, pair.tank)
    and not @is_fitted(:lid, pair.lid)
    and not @is_aside(:tank, pair.tank)
    and not @is_aside(:lid, pair.lid)
    and not @rejected.has(pair)
}

pub fn Stock.add(edit self, kind: Kind, piece: Piece) {
  if @has_number(kind, piece.number) { fail Refusal.number_taken }
  match kind {
    :tank => @tanks.push(piece)
    :lid => @lids.push(piece)
  }
}

// The piece's rejections are kept, so they still hold if it's entered again just as it was.
pub fn Stock.remove(edit self, kind: Kind, piece: Piece) {
  claim if succeeds {
    @misses == promises.misses_after(old self, :remove(kind, piece))
  }

  claim if succeeds {
    @aside_by_hand == promises.by_hand_after(old self, :remove(kind, piece))
  }

  @ensure_unfitted(kind, piece)
  @forget_fault(piece.id(kind))
  match kind {
    :tank => {
      @tanks.retain(tank => tank != piece)
      @on_order.retain(number => number != piece.number)
    }
    :lid => @lids.retain(lid => lid != piece)
  }
}

// A corrected piece is still the same lump of plastic, so it takes its rejections with it.
pub fn Stock.correct(edit self, kind: Kind, was: Piece, now: Piece) {
  // It keeps its place too, since the next piece's number and color go by the latest one.
  claim if succeeds {
    @pieces(kind) == (old @pieces(kind)).map(piece => if piece == was { now } else { piece })
  }

  claim if succeeds {
    @rejected == (old @rejected).map(pair => pair.corrected(kind, was, now))
  }

  claim if succeeds {
    @misses == promises.misses_after(old self, :correct(kind, was, now))
  }

  claim if succeeds {
    @aside_by_hand == promises.by_hand_after(old self, :correct(kind, was, now))
  }

  if now.number != was.number and @has_number(kind, now.number) { fail Refusal.number_taken }
  @ensure_unfitted(kind, was)
  if now.size != was.size { @forget_fault(was.id(kind)) }
  corrected = @pieces(kind).map(piece => if piece.number == was.number { now } else { piece })
  match kind {
    :tank => {
      @tanks = corrected
      @on_order = @on_order.map(number => if number == was.number { now.number } else { number })
    }
    :lid => @lids = corrected
  }

  @rejected = @rejected.map(pair => pair.corrected(kind, was, now))
  proof renumbering_keeps_counts(@misses, was.id(kind), now.number)
  @misses = @misses.map(miss => miss.renumbered(was.id(kind), now.number))
  @aside_by_hand = @aside_by_hand.map(id => id.renumbered(was.id(kind), now.number))
}

// Even a tank that's fitted or aside can be put on order.
pub fn Stock.set_on_order(edit self, tank: Piece, is_on_order: Bool) {
  if not @tanks.has(tank) or @is_on_order(tank) == is_on_order { fail Refusal.out_of_date }
  if is_on_order {
    @on_order.push(tank.number)
  } else {
    @on_order.retain(number => number != tank.number)
  }
}

pub fn Stock.set_aside(edit self, kind: Kind, piece: Piece) {
  @ensure_unfitted(kind, piece)
  if @is_aside(kind, piece) { fail Refusal.out_of_date }
  @aside_by_hand.push(piece.id(kind))
}

pub fn Stock.bring_back(edit self, kind: Kind, piece: Piece) {
  claim if succeeds {
    @misses == promises.misses_after(old self, :same_size(kind, piece))
  }

  claim if succeeds {
    @aside_by_hand == promises.by_hand_after(old self, :same_size(kind, piece))
  }

  if not @pieces(kind).has(piece) or not @is_aside(kind, piece) { fail Refusal.out_of_date }
  @forget_misses_and_aside(piece.id(kind))
}

fn Stock.forget_misses_and_aside(edit self, piece: PieceId) {
  @misses.retain(miss => miss.piece != piece)
  @aside_by_hand.retain(id => id != piece)
}

// The fault was this piece's, and has been dealt with, so its partners' misses with it go too.
fn Stock.forget_fault(edit self, piece: PieceId) {
  @forget_misses_and_aside(piece)
  @misses.retain(miss => not miss.is_with(piece))
}

fn Stock.ensure_unfitted(self, kind: Kind, piece: Piece) {
  if not @pieces(kind).has(piece) { fail Refusal.out_of_date }
  if @is_fitted(kind, piece) { fail Refusal.is_fitted }
}

pub fn Stock.set_clearance(edit self, clearance: Clearance) { @clearance = clearance }

pub fn Stock.confirm(edit self, pair: Pair) {
  proved require @allows(pair)
  claim @misses == promises.misses_after(old self, :confirm(pair))
  claim @aside_by_hand == promises.by_hand_after(old self, :confirm(pair))

  @forget_misses_and_aside(pair.id(:tank))
  @forget_misses_and_aside(pair.id(:lid))
  @fitted.push(pair)
}

pub fn Stock.reject(edit self, pair: Pair) {
  proved require @allows(pair)

  @rejected.push(pair)
  @misses.push(Miss { piece: pair.id(:tank), partner: pair.lid.number })
  @misses.push(Miss { piece: pair.id(:lid), partner: pair.tank.number })
}

pub fn Stock.take_apart(edit self, pair: Pair) {
  if not @fitted.has(pair) { fail Refusal.out_of_date }
  @fitted.retain(other => other != pair)
}

// The fitted pairs leave the yard, which frees their numbers for new pieces.
pub fn Stock.ship(edit self) {
  claim promises.does_just_that(old self, :ship, self)
  claim @misses == promises.misses_after(old self, :ship)

  self = Stock {
    ..self,
    tanks: @tanks.filter(tank => not @is_fitted(:tank, tank)),
    lids: @lids.filter(lid => not @is_fitted(:lid, lid)),
    fitted: [],
    rejected: @rejected.filter(
      it => @fitted.all(gone => gone.tank != it.tank and gone.lid != it.lid)
    ),
    misses: @misses.map(miss => miss.after_shipping(@fitted)),
    on_order: @on_order.filter(number => @fitted.all(gone => gone.tank.number != number)),
  }
}
