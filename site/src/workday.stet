// The page's state: the saved logbook, the pads' colors, and which screen is showing.
import storage
import widgets/toasts
import ./logbook { Logbook, Step }
import ./pad_color { latest_color, resets_pad, steps_since }
import ./pieces { ChalkNumber, Color, Kind }
import ./wording
import ./yard { Change }

pub table Screen | label: Str {
  tanks          | "Tanks"
  lids           | "Lids"
  clearance      | "Clearance"
  matching       | "Match"
  check          | "Check"
  pairs          | "Pairs"
  left_over      | "Left over"
}

pub var screen = Screen.matching

live saved =
  storage.slot("yard", Logbook(), area: :unsent, shows_notice: false, on.outside_change: catch_up())

// The change that Undo has just taken back.
var undone: Change? = none

pub live yard = @saved.value.yard
pub live suspects = @yard.stock.suspects()
pub live is_unsaved = @saved.has_failed
pub live can_undo = not @saved.value.steps.is_empty()

// The color of the next tank and of the next lid, and the latest step that they've followed.
pub var pad_colors = Kind.all.map(kind => latest_color(@yard.stock, kind))
var followed: Step? = @saved.value.steps.last()

pub live news = if @undone is some(change) {
  "Undone: {wording.change(change)}"
} else if @saved.value.steps.last() is some(step) {
  wording.step(step, @yard)
} else if @saved.is_unreadable {
  "The saved yard couldn't be read, so this one is empty."
} else {
  ""
}

pub fn show(next: Screen) { @screen = next }

pub fn pick_color(kind: Kind, color: Color) { @pad_colors[Int(kind)] = color }

// For a step that has just been made or undone.
fn follow(step: Step) {
  for kind in Kind.all {
    if resets_pad(step, kind) { pick_color(kind, latest_color(@yard.stock, kind)) }
  }

  @followed = @saved.value.steps.last()
}

fn catch_up() {
  @undone = none
  for step in steps_since(@followed, @saved.value.steps) { follow(step) }
}

pub fn apply(change: Change) {
  seen = @saved.value
  @saved.change(it => {
    it.check_seen(seen)
    it.apply(change)
  })

  @undone = none
  follow(Step { change, before: seen.yard })
}

// For a change that's refused only if another tab got there first.
pub fn apply_or_say_why(change: Change) {
  apply(change) catch _ { say_out_of_date() }
}

pub fn say_out_of_date() { toasts.show(wording.out_of_date, kind: :warning) }

pub fn undo() {
  seen = @saved.value
  @undone = @saved.change(it => {
    it.check_seen(seen)
    it.undo()
  }) catch _ {
    say_out_of_date()
    none
  }

  if @undone is not none and seen.steps.last() is some(step) { follow(step) }
}

pub fn skip() { @saved.change(it => it.skip()) }
pub fn skip_check() { @saved.change(it => it.skip_check()) }

pub fn try_now(tank: ChalkNumber) {
  @saved.change(it => it.go_to(tank))
  show(:matching)
}
