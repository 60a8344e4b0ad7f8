// The pieces that are aside, one at a time, to be measured again.
import icons { Icon }
import widgets/dialog
import ../glove
import ../parts/drawings { LidDrawing, TankDrawing }
import ../parts/pad { Draft, PadForm }
import ../pieces { Diameter, Piece }
import ../stock { AsidePiece }
import ../typing { read_size }
import ../wording
import ../workday

// This guards both Same size and the pad's Save, since either puts the next piece under his glove.
live bringing_back = glove.guard()

fn bring_back(aside: AsidePiece, size: Diameter) {
  AsidePiece { kind, piece } = aside
  workday.apply_or_say_why(
    if size == piece.size {
      :same_size(kind, piece)
    } else {
      :correct(kind, piece, Piece { ..piece, size })
    }
  )
}

action ask_to_scrap(aside: AsidePiece) {
  skip if running

  AsidePiece { kind, piece } = aside
  question = "Scrap {piece.color.name} {kind.name} {piece.number}?"
  detail = "It leaves the lists, and its number can be used again."
  if not await dialog.confirm(
    question,
    detail: detail,
    accept: "Scrap it",
    decline: "Keep it",
    is_destructive: true,
  ) {
    return
  }

  scrap(aside)
}

pub fn scrap(aside: AsidePiece) {
  // Another tab may have found it sound since he was asked.
  if workday.aside_pieces.has(aside) {
    workday.apply_or_say_why(:remove(aside.kind, aside.piece))
  } else {
    workday.say_out_of_date()
  }
}

pub view Check() {
  if workday.yard.to_check() is some(aside) {
    <glove.ButtonGroup class="beside-pad" guard={@bringing_back}>
      <div class="to-measure">
        <h1>{wording.aside_count(workday.aside_pieces.size)}</h1>
        <Instruction aside={aside}/>
        <div class="choices">
          <glove.Button
            class="same"
            guard={@bringing_back}
            on.press={bring_back(aside, aside.piece.size)}
          >
            "Same size"
          </glove.Button>
          <button class="danger" on.click={ask_to_scrap(aside)}>"Scrap"</button>
          <button disabled={workday.aside_pieces.size < 2} on.click={workday.skip_check()}>
            "Skip"<Icon name={icons.skip_forward}/>
          </button>
        </div>
      </div>
      // The key stops a half-typed size from passing to the next piece.
      <NewSize aside={aside} key={aside}/>
    </glove.ButtonGroup>
  } else {
    <section class="notice">
      <h1>"Nothing is set aside"</h1>
      <p>
        "A piece comes here to be measured again if it twice doesn't fit, or if you set it aside."
      </p>
      <button class="primary" on.click={workday.show(:matching)}>"Go to Match"</button>
    </section>
  }
}

view Instruction(aside: AsidePiece) {
  AsidePiece { kind, piece } = aside

  <div class="instruction digits-{"{piece.number}".size}" aria-live="polite" aria-atomic="true">
    <p class="words">"Measure {piece.color.name} {kind.name}"</p>
    <div class="piece">
      <div class="picture">
        if kind == :tank {
          <TankDrawing color={piece.color}/>
        } else {
          <LidDrawing color={piece.color}/>
        }
      </div>
      <p class="chalk">"{piece.number}"</p>
    </div>
    <p class="measured">"Entered as {piece.size} mm."</p>
    if wording.missed_with(workday.yard.stock, aside) is some(partners) {
      <p class="measured">{partners}</p>
    }
  </div>
}

view NewSize(aside: AsidePiece) {
  var draft = Draft {}

  fn save() {
    size = read_size(@draft.typed.first, :first)
    @bringing_back.admit(() => bring_back(aside, size))
  }

  <PadForm
    draft={edit @draft}
    first_label="{aside.kind.size_label} now, mm"
    finish="Save"
    on.finish={save() catch mistake { @draft.point_out(mistake) }}
  />
}
