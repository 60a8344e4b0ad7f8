part of logbook

proof fn ordinary_has_room(yard: Yard, steps: [Step]) {
  require is_ordinary(yard) and every step in steps { is_ordinary(step.before) }
  claim has_room(yard, steps) == (steps.size <= 50)

  ordinary_is_small(yard)

  // Fifty-one such yards come to 96,900.
  prove every step in steps { 0 <= bulk(step.before) <= 1900 } by { ordinary_is_small(step.before) }
  sum_bounds(steps, step => bulk(step.before), 0, 1900)
}

proof fn ordinary_is_small(yard: Yard) {
  require is_ordinary(yard)
  claim bulk(yard) <= 1900

  stock = yard.stock

  // There are no more pairs than tanks.
  does_no_harm(yard)
  pigeonhole(stock.fitted + yard.suggested, pair => pair.tank, stock.tanks)

  ids = stock.tanks.map(tank => tank.id(:tank)) + stock.lids.map(lid => lid.id(:lid))
  two_for_each(stock.misses, stock.aside_by_hand, ids)
  prove every miss in stock.misses { ids.has(miss.piece) }
  prove every id in stock.aside_by_hand { ids.has(id) }
}

// A piece has two misses at most, or else one and an entry for being set aside by hand.
proof fn two_for_each(misses: [Miss], by_hand: [PieceId], pieces: [PieceId]) {
  require every piece: PieceId {
    count_misses(misses, piece) + by_hand.count(id => id == piece) <= 2
  }

  claim misses.count(miss => pieces.has(miss.piece)) + by_hand.count(id => pieces.has(id))
    <= 2 * pieces.size

  if pieces.size > 0 {
    (first, rest) = (pieces[0], pieces[1..])
    two_for_each(misses, by_hand, rest)
    prove misses.count(miss => pieces.has(miss.piece))
      <= count_misses(misses, first) + misses.count(miss => rest.has(miss.piece))
  }
}
