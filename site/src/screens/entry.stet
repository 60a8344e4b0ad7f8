// The screen for entering tanks, and the one for lids.
import ../parts/pad { Draft }
import ../parts/piece_form { PieceForm }
import ../pieces { Color, Kind }

// These outlast the screen, so a look at another tab doesn't lose a half-typed piece.
var drafts = Kind.all.map(_ => Draft {})
var colors = Kind.all.map(_ => Color.black)

pub view Entry(kind: Kind) {
  <section class="beside-pad">
    <PieceForm kind={kind} draft={edit @drafts[Int(kind)]} color={edit @colors[Int(kind)]}/>
  </section>
}
