// The page's state: the saved logbook, and which screen is showing.
import storage
import widgets/toasts
import ./logbook { Logbook }
import ./wording
import ./yard { Change }

live saved = storage.slot("yard", Logbook(), area: :unsent, on.outside_change: @undone = none)

// The change that Undo has just taken back.
var undone: Change? = none

pub live yard = @saved.value.yard
pub live can_undo = not @saved.value.steps.is_empty()

pub live news = if @undone is some(change) {
  "Undone: {wording.change(change)}"
} else if @saved.value.steps.last() is some(step) {
  wording.step(step, @yard)
} else {
  ""
}

pub fn apply(change: Change) {
  @saved.change(it => it.apply(change))
  @undone = none
}

// For a change that's refused only if another tab got there first.
pub fn apply_or_say_why(change: Change) {
  apply(change) catch _ { toasts.show(wording.out_of_date, kind: :warning) }
}

pub action undo() {
  skip if running

  @undone = @saved.change(it => it.undo())

  // A glove often lands twice, and that mustn't take back two changes.
  await sleep(300ms)
}

pub fn skip() { @saved.change(it => it.skip()) }
