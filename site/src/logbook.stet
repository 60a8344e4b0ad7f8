// The yard and its recent past. They're saved together, so that Undo still works after a reload.
import json { Json }
import ./misses { Miss, count_misses }
import ./pieces { ChalkNumber, PieceId }
import ./promises
import ./stock { Refusal }
import ./yard { Change, Yard, does_no_harm }

part proofs/logbook

const max_steps = 50

// Each step is a whole yard, and a browser has room for only about 5 MB.
const max_bulk = 100_000

pub data Step { change: Change, before: Yard }

pub type Logbook { pub readonly yard: Yard, pub readonly steps: List<Step> = [] }
  claim every method except [apply, undo] {
    @steps == old @steps
      and @yard.stock == old @yard.stock
      and @yard.suggested == old @yard.suggested
  }

pub Logbook is Json

pub fn Logbook.new() -> Logbook { Logbook { yard: Yard() } }

// How many times a piece is written out when the yard is saved. A miss takes about as much room.
// Orders are left out, since a tank and its order together take less than a miss.
fn bulk(yard: Yard) -> Int {
  stock = yard.stock
  pairs = stock.fitted.size + stock.rejected.size + yard.suggested.size
  stock.tanks.size + stock.lids.size + 2 * pairs + stock.misses.size + stock.aside_by_hand.size
}

fn has_room(yard: Yard, steps: [Step]) -> Bool {
  steps.size <= max_steps and bulk(yard) + steps.sum(step => bulk(step.before)) <= max_bulk
}

// The size of yard that's sure to have fifty steps of Undo, however many pieces are aside.
spec fn is_ordinary(yard: Yard) -> Bool {
  yard.stock.tanks.size <= 200 and yard.stock.lids.size <= 200 and yard.stock.rejected.size <= 150
}

// A frozen tab doesn't hear another's saves, so the book that he has seen may not be the newest.
pub fn Logbook.check_seen(self, seen: Logbook) {
  if @yard != seen.yard or @steps.last() != seen.steps.last() { fail Refusal.out_of_date }
}

// The steps that have been made since `seen` was the last. Returns none if it's no longer in the
// book, as when it has been undone.
pub fn Logbook.steps_after(self, seen: Step?) -> List<Step>? {
  last = seen else return @steps
  at = try @steps.find_last_where(step => step == last)
  @steps[at + 1..]
}

// Returns the step that it made.
pub fn Logbook.apply(edit self, change: Change) -> ignorable Step {
  // The whole story of what happens to the yard, however full the book is.
  claim succeeds == promises.is_acceptable(old @yard, change)
  claim if fails {
    self == old self
  } else {
    promises.is_right_outcome(old @yard.stock, change, @yard)
  }

  // SPEC.md's rules, which follow. Its rule for Undo is `undo_is_exact`, and the one for rescue
  // sizes is in rescuing.stet.
  claim if succeeds { promises.has_most_pairs(@yard) }
  claim promises.promises_no_piece_twice(@yard)
  claim promises.suggests_only_what_fits(@yard)
  claim promises.keeps_fitted(old @yard.stock, change, @yard.stock)
  claim promises.suggests_nothing_rejected(@yard)
  claim if succeeds {
    promises.keeps_rejections(old @yard.stock, change, @yard.stock)
  }

  // So do these two rules of README.md's.
  claim promises.invents_no_answer(old @yard.stock, change, @yard.stock)
  claim if succeeds {
    promises.sets_aside_rightly(old @yard.stock, change, @yard.stock)
  }

  // The remaining claims are about the steps that are kept for Undo.
  claim if succeeds {
    result == Step { change, before: old @yard } and @steps.last() == result
  }

  // The earlier steps never crowd the yard out of storage.
  claim if succeeds { has_room(@yard, @steps) or @steps.size == 1 }

  // Only the oldest steps are dropped, and none that there's room for.
  claim if succeeds {
    all = old @steps + [Step { change, before: old @yard }]
    dropped = all.size - @steps.size
    dropped >= 0
      and @steps == all[dropped..]
      and (dropped == 0 or not has_room(@yard, all[dropped - 1..]))
  }

  // The last fifty changes can be undone, if the yard has been of an ordinary size all along.
  claim if succeeds
      and is_ordinary(@yard)
      and is_ordinary(old @yard)
      and every step in old @steps { is_ordinary(step.before) } {
    @steps.size == min(old @steps.size + 1, 50)
  }

  made = Step { change, before: @yard }
  proof does_no_harm(@yard)
  @yard.apply(change)
  proof does_no_harm(@yard)
  proof promises.rules_follow(made.before, change, @yard)
  @steps.push(made)
  @steps.remove_range(0, first_to_keep(@yard, @steps))
  made
}

// The latest step is always kept, so that an answer can be undone in any yard.
fn first_to_keep(yard: Yard, steps: [Step]) -> Size {
  proved require steps.size > 0
  claim result < steps.size and (has_room(yard, steps[result..]) or result == steps.size - 1)
  claim result == 0 or not has_room(yard, steps[result - 1..])
  claim if is_ordinary(yard) and every step in steps { is_ordinary(step.before) } {
    result == max(steps.size - 50, 0)
  } by {
    ordinary_has_room(yard, steps[max(result - 1, 0)..])
  }

  for first in 0..steps.size - 1 {
    if has_room(yard, steps[first..]) { return first }
  }

  steps.size - 1
}

// Returns the step that it took back.
pub fn Logbook.undo(edit self) -> Step? {
  claim match (old @steps).last() {
    some(step) => @yard == step.before and @steps + [step] == old @steps and result == step
    none => self == old self and result is none
  }

  undone = try @steps.pop()
  @yard = undone.before
  undone
}

// Moving between instructions changes no pairing, so it isn't a step to undo.
pub fn Logbook.skip(edit self) { @yard.skip() }
pub fn Logbook.skip_check(edit self) { @yard.skip_check() }
pub fn Logbook.go_to(edit self, tank: ChalkNumber) { @yard.go_to(tank) }

// Undoing any change, such as a rejection, brings back the very same yard: its pairings, its
// misses, the pieces that were aside and the tanks that were on order.
pub fn undo_is_exact(take book: Logbook, change: Change) -> Bool {
  claim if succeeds { result }

  before = copy book.yard
  book.apply(change)
  book.undo()?.change == change and book.yard == before
}
