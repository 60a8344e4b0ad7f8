// The screen for entering tanks, and the one for lids.
import icons { Icon }
import widgets/dialog
import ../parts/entry_pad { EntryPad }
import ../parts/pad { Draft }
import ../parts/piece_form { PieceForm }
import ../parts/piece_table { PieceTable }
import ../parts/unsaved_warning { UnsavedWarning }
import ../pieces { Kind, Piece }
import ../workday
import ../yard { Change }

pub view Entry(kind: Kind) {
  var changing: Piece? = none

  <section class="beside-pad">
    <EntryPad kind={kind}/>
    <PieceTable kind={kind} on.change={@changing = value}/>
  </section>
  if @changing is some(piece) {
    <Correction kind={kind} piece={piece} on.close={@changing = none}/>
  }
}

view Correction(kind: Kind, piece: Piece, on.close) {
  var draft = Draft {}
  var color = piece.color

  fn close_with(change: Change) {
    workday.apply_or_say_why(change)
    on.close()
  }

  // A sleeve that brushes the page mustn't close this, so it's the kind that needs an answer.
  <dialog.AlertDialog
    class="correction-{kind.name}"
    aria-label="{kind.label} {piece.number}"
    on.close={on.close()}
  >
    is_fitted = workday.yard.stock.is_fitted(kind, piece)
    <div class="heading">
      <h2>"{kind.label} {piece.number}"</h2>
      if kind == :tank { <OrderButton tank={piece}/> }
      <button
        disabled={is_fitted or workday.yard.stock.is_aside(kind, piece)}
        on.click={close_with(:set_aside(kind, piece))}
      >
        "Set aside"
      </button>
      <button class="danger" disabled={is_fitted} on.click={close_with(:remove(kind, piece))}>
        "Remove"
      </button>
      <button on.click={on.close()}>"Close"</button>
    </div>
    // This dialog may hide the footer, and stays open through some changes.
    <UnsavedWarning/>
    if is_fitted and workday.yard.pair_of(kind, piece) is some(pair) {
      <p>
        "Lid {pair.lid.number} is fitted to tank {pair.tank.number}. Take them apart to change either one."
      </p>
      <button on.click={workday.apply_or_say_why(:take_apart(pair))}>"Take apart"</button>
    } else {
      <PieceForm
        kind={kind}
        draft={edit @draft}
        color={@color}
        was={piece}
        on.pick={@color = value}
        on.saved={on.close()}
      />
    }
  </dialog.AlertDialog>
}

// This leaves the dialog open, so that it doesn't lose a half-typed correction.
view OrderButton(tank: Piece) {
  is_on_order = workday.yard.stock.is_on_order(tank)

  <button
    class.primary={is_on_order}
    aria-pressed={is_on_order}
    on.click={workday.apply_or_say_why(:set_on_order(tank, not is_on_order))}
  >
    <Icon name={if is_on_order { icons.square_check } else { icons.square }}/>"On order"
  </button>
}
