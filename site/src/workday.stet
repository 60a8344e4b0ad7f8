// The page's state: the saved logbook, what last happened to it, and which screen is showing.
import storage
import widgets/toasts
import ./logbook { Logbook, Step }
import ./pieces { ChalkNumber }
import ./wording
import ./yard { Change }

pub table Screen | label: Str {
  tanks          | "Tanks"
  lids           | "Lids"
  clearance      | "Clearance"
  matching       | "Match"
  check          | "Check"
  pairs          | "Pairs"
  left_over      | "Left over"
}

pub var screen = Screen.matching

live saved = storage.slot(
  "yard",
  Logbook(),
  area: :unsent,
  shows_notice: false,
  on.outside_change: record(:loaded),
)

// The logbook is loaded when the page opens, and again whenever another tab has saved it.
pub type Turn = loaded | made(Step) | undone(Step)

pub var latest_turn = Turn.loaded

// Two turns in a row can be just alike, so code that follows them watches this.
pub var turn_count = 0

pub live yard = @saved.value.yard
pub live aside_pieces = @yard.stock.aside_pieces()
pub live is_unsaved = @saved.has_failed
pub live last_step: Step? = @saved.value.steps.last()
pub live can_undo = @last_step is not none

pub live news = if @latest_turn is :undone(step) {
  "Undone: {wording.change(step.change)}"
} else if @last_step is some(step) {
  wording.step(step, @yard)
} else if @saved.is_unreadable {
  "The saved yard couldn't be read, so this one is empty."
} else {
  ""
}

pub fn show(next: Screen) { @screen = next }

pub fn steps_after(seen: Step?) -> List<Step>? { @saved.value.steps_after(seen) }

fn record(turn: Turn) {
  @latest_turn = turn
  @turn_count += 1
}

pub fn apply(change: Change) {
  seen = @saved.value
  step = @saved.change(it => {
    it.check_seen(seen)
    it.apply(change)
  })

  record(:made(step))
}

// For a change that's refused only if another tab got there first.
pub fn apply_or_say_why(change: Change) {
  apply(change) catch _ { say_out_of_date() }
}

pub fn say_out_of_date() { toasts.show(wording.out_of_date, kind: :warning) }

pub fn undo() {
  seen = @saved.value
  undone = @saved.change(it => {
    it.check_seen(seen)
    it.undo()
  }) catch _ {
    return say_out_of_date()
  }

  if undone is some(step) { record(:undone(step)) }
}

pub fn skip() { @saved.change(it => it.skip()) }
pub fn skip_check() { @saved.change(it => it.skip_check()) }

pub fn try_now(tank: ChalkNumber) {
  @saved.change(it => it.go_to(tank))
  show(:matching)
}
