// The screen for setting how tight and how loose a fit may be.
import ../parts/pad { Draft, PadForm }
import ../pieces { Clearance }
import ../tradeoffs { Tradeoff, is_offered, tradeoffs }
import ../typing { Typed, read_clearance }
import ../workday

fn allow(clearance: Clearance) {
  if clearance != workday.yard.stock.clearance {
    workday.apply_or_say_why(:set_clearance(clearance))
  }
}

pub view ClearanceScreen() {
  var draft = Draft {}

  // Pressing a choice doesn't move this, so the choices stay still under his hand.
  var around = workday.yard.stock.clearance.loosest

  live allowed = workday.yard.stock.clearance
  live shown = Typed { first: "{@allowed.tightest}", second: "{@allowed.loosest}" }

  // Undo, or another tab, may have taken the clearance somewhere else.
  live middle = if is_offered(@allowed.loosest, @around) { @around } else { @allowed.loosest }
  live choices = tradeoffs(workday.yard.stock, @middle)

  fn choose(clearance: Clearance) {
    @around = @middle
    allow(clearance)
  }

  fn save() {
    clearance = read_clearance(@draft.typed.or_else(@shown))
    allow(clearance)
    (@around, @draft) = (clearance.loosest, Draft {})
  }

  <section class="beside-pad">
    <PadForm
      draft={edit @draft}
      labels={Typed { first: "Tightest gap, mm", second: "Loosest gap, mm" }}
      shown={@shown}
      finish="Save"
      on.finish={save() catch mistake { @draft.point_out(mistake) }}
    >
      <div class="meaning"><GapDiagram/><p>"The gap is the opening's size less the lid's."</p></div>
    </PadForm>
    <div class="choices">
      <h2>"What each limit would give"</h2>
      for choice in @choices key choice.clearance.loosest.units {
        <Choice choice={choice} on.choose={choose(choice.clearance)}/>
      }
    </div>
  </section>
}

view Choice(choice: Tradeoff, on.choose) {
  stock = workday.yard.stock
  tanks = stock.tanks.size - stock.suspects_of(:tank).size

  <button aria-pressed={choice.clearance == stock.clearance} on.click={on.choose()}>
    <span class="limit">"Up to {choice.clearance.loosest} mm"</span>
    <progress aria-hidden="true" max={tanks} value={choice.pairs}></progress>
    <span class="count">{choice.pairs.with_noun("pair", "pairs")}</span>
  </button>
}

// A lid in its opening, cut through the middle.
view GapDiagram() {
  <svg viewBox="0 0 180 60" aria-hidden="true">
    <rect class="gap" x="42" y="14" width="96" height="26"/>
    <path
      class="wall"
      d="M2 58Q8 36 28 32V14h14v30Q22 44 18 58zM178 58q-6-22-26-26V14h-14v30q20 0 24 14z"
    />
    <path class="wall" d="M53 14h27V5h20v9h27v26H53z"/>
  </svg>
}
