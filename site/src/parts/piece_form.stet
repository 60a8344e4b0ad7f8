import ../pieces { Color, Kind, Piece }
import ../typing { Mistake, Typed, next_number, read_number, read_piece }
import ../wording
import ../workday
import ./drawings { Swatch }
import ./pad { Draft, PadForm }

// Adds a piece, or corrects the one that's given as `was`.
pub view PieceForm(
  kind: Kind,
  edit draft: Draft,
  color: Color,
  was: Piece? = none,
  on.pick: Color,
  on.saved,
) {
  live shown = if was is some(piece) {
    Typed { first: "{piece.number}", second: "{piece.size}" }
  } else {
    Typed { first: next_number(workday.yard.stock.pieces(kind)).map(number => "{number}") else "" }
  }

  fn check_number() {
    number = read_number(@draft.typed.or_else(@shown).first)
    if was?.number != number and workday.yard.stock.has_number(kind, number) {
      fail Mistake { field: :first, message: "There's already a {kind.name} {number}." }
    }
  }

  fn save() {
    check_number()
    piece = read_piece(@draft.typed.or_else(@shown), color)
    if was != piece {
      workday.apply(
        if was is some(earlier) { :correct(kind, earlier, piece) } else { :add(kind, piece) }
      ) catch _ {
        fail Mistake { field: :first, message: wording.out_of_date }
      }
    }

    @draft = Draft {}
    on.saved()
  }

  <PadForm
    draft={edit @draft}
    first_label="{kind.label} number"
    second_label="{kind.size_label}, mm"
    shown={@shown}
    finish={if was is none { "Add {kind.name}" } else { "Save" }}
    on.next={check_number() catch mistake { @draft.point_out(mistake) }}
    on.finish={save() catch mistake { @draft.point_out(mistake) }}
  >
    <div class="colors" role="group" aria-label="Color">
      for choice in Color.all {
        <button aria-pressed={choice == color} on.click={on.pick(choice)}>
          <Swatch color={choice}/><span>{choice.label}</span>
        </button>
      }
    </div>
  </PadForm>
}
