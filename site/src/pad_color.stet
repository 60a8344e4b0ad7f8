// When a pad leaves the color that he picked, and takes that of the latest piece.
import ./logbook { Step }
import ./pieces { Color, Kind }
import ./stock { Stock }

pub fn latest_color(stock: Stock, kind: Kind) -> Color {
  stock.pieces(kind).last()?.color else Color.black
}

// This goes both for making the step and for undoing it. Removing a piece or undoing its entry
// doesn't count, since he often enters it again.
pub fn resets_pad(step: Step, kind: Kind) -> Bool {
  match step.change {
    :correct(its_kind, was, now) =>
      its_kind == kind and now.color != was.color and step.before.stock.pieces(kind).last() == was
    :load_sample => true
    else => false
  }
}

// The steps that have been made since `seen` was the latest, or else `seen`, which has been undone.
pub fn steps_since(seen: Step?, steps: [Step]) -> List<Step> {
  last = seen else return steps
  at = steps.find_last_where(step => step == last) else return [last]
  steps[at + 1..]
}
