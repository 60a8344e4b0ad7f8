// The page's state: the saved logbook, and which screen is showing.
import storage
import widgets/toasts
import ./logbook { Logbook }
import ./pieces { ChalkNumber }
import ./wording
import ./yard { Change }

// A glove often lands twice, so where it matters, a second press within this time is ignored.
pub const glove_bounce = 300ms

pub table Screen | label: Str {
  tanks          | "Tanks"
  lids           | "Lids"
  clearance      | "Clearance"
  matching       | "Match"
  check          | "Check"
  pairs          | "Pairs"
  left_over      | "Left over"
}

pub var screen = Screen.matching

live saved = storage.slot("yard", Logbook(), area: :unsent, shows_notice: false, on.outside_change: @undone = none)

// The change that Undo has just taken back.
var undone: Change? = none

pub live yard = @saved.value.yard
pub live suspects = @yard.stock.suspects()
pub live is_unsaved = @saved.has_failed
pub live can_undo = not @saved.value.steps.is_empty()

pub live news = if @undone is some(change) {
  "Undone: {wording.change(change)}"
} else if @saved.value.steps.last() is some(step) {
  wording.step(step, @yard)
} else if @saved.is_unreadable {
  "The saved yard couldn't be read, so this one is empty."
} else {
  ""
}

pub fn show(next: Screen) { @screen = next }

pub fn apply(change: Change) {
  seen = @saved.value
  @saved.change(it => {
    it.check_seen(seen)
    it.apply(change)
  })

  @undone = none
}

// For a change that's refused only if another tab got there first.
pub fn apply_or_say_why(change: Change) {
  apply(change) catch _ { say_out_of_date() }
}

pub fn say_out_of_date() { toasts.show(wording.out_of_date, kind: :warning) }

pub action undo() {
  skip if running

  seen = @saved.value
  @undone = @saved.change(it => {
    it.check_seen(seen)
    it.undo()
  }) catch _ {
    say_out_of_date()
    none
  }

  await sleep(glove_bounce)
}

pub fn skip() { @saved.change(it => it.skip()) }
pub fn skip_check() { @saved.change(it => it.skip_check()) }

pub fn try_now(tank: ChalkNumber) {
  @saved.change(it => it.go_to(tank))
  show(:matching)
}
