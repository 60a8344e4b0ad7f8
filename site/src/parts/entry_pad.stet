// The pad on Tanks and the one on Lids, with what each holds for the next piece.
//
// A pad starts on the color of the latest piece of its kind, and stays on any color that he picks.
// It goes back to the latest piece's only after the steps in `resets_color`.
import ../logbook { Step }
import ../pieces { Color, Kind }
import ../workday
import ./pad { Draft }
import ./piece_form { PieceForm }

// These outlast the screen, so a look at another one doesn't lose a half-typed piece.
var drafts = Kind.all.map(_ => Draft {})
var colors = Kind.all.map(kind => latest_color(kind))

// The logbook's last step, as of the latest turn that the colors have followed.
var followed: Step? = workday.last_step

pub view EntryPad(kind: Kind) {
  // allow(old-index): there's one item for each kind, and they never move.
  <PieceForm
    kind={kind}
    draft={edit @drafts[Int(kind)]}
    color={@colors[Int(kind)]}
    on.pick={@colors[Int(kind)] = value}
  />
}

fn latest_color(kind: Kind) -> Color {
  workday.yard.stock.pieces(kind).last()?.color else Color.black
}

// This goes both for making the step and for undoing it. Removing a piece or undoing its entry
// doesn't count, since he often enters it again.
fn resets_color(step: Step, kind: Kind) -> Bool {
  match step.change {
    :correct(its_kind, was, now) =>
      its_kind == kind and now.color != was.color and step.before.stock.pieces(kind).last() == was
    :load_sample => true
    else => false
  }
}

fn follow(step: Step) {
  for kind in Kind.all {
    if resets_color(step, kind) { @colors[Int(kind)] = latest_color(kind) }
  }
}

task follow_each_turn {
  restart on workday.turn_count

  match workday.latest_turn {
    :made(step) | :undone(step) => follow(step)
    :loaded => catch_up()
  }

  @followed = workday.last_step
}

// Another tab doesn't say what it did, so that's worked out from the logbook.
fn catch_up() {
  if workday.steps_after(@followed) is some(made) {
    for step in made { follow(step) }
  } else if @followed is some(undone) {
    follow(undone)
  }
}
