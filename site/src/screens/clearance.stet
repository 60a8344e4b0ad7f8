// The screen for setting how tight and how loose a fit may be.
import ../parts/pad { Draft, PadForm }
import ../pieces { Clearance, Gap }
import ../tradeoffs { Tradeoff, is_offered, tradeoffs }
import ../typing { Typed, read_clearance, read_gap }
import ../workday

fn allow(clearance: Clearance) {
  if clearance != workday.yard.stock.clearance {
    workday.apply_or_say_why(:set_clearance(clearance))
  }
}

pub view ClearanceScreen() {
  var draft = Draft {}

  // What the choices were built around when he pressed one, so that they stay still under his hand.
  var held: Clearance? = none

  live allowed = workday.yard.stock.clearance
  live shown = Typed { first: "{@allowed.tightest}", second: "{@allowed.loosest}" }

  // Undo, or another tab, may have taken the clearance somewhere else.
  live around = if @held is some(held) and is_offered(@allowed.loosest, held.loosest) {
    held
  } else {
    @allowed
  }

  // The tightest gap that a limit would be saved with, or none if it's mistyped.
  live tightest: Gap? = some(read_gap(@draft.typed.or_else(@shown).first, :first)) catch _ { none }
  live lowest = min(min(@around.tightest, @allowed.tightest), @tightest else @allowed.tightest)
  live choices = tradeoffs(workday.yard.stock, @around.loosest, @lowest, @tightest)

  fn choose(loosest: Gap) {
    clearance = read_clearance(Typed { ..@draft.typed, second: "{loosest}" }.or_else(@shown))
    @held = Clearance { tightest: @lowest, loosest: @around.loosest }
    allow(clearance)
    @draft = Draft {}
  }

  fn save() {
    allow(read_clearance(@draft.typed.or_else(@shown)))
    (@held, @draft) = (none, Draft {})
  }

  <section class="beside-pad">
    <PadForm
      draft={edit @draft}
      labels={Typed { first: "Tightest gap, mm", second: "Loosest gap, mm" }}
      shown={@shown}
      finish="Save"
      on.finish={save() catch mistake { @draft.point_out(mistake) }}
    >
      <div class="meaning"><GapDiagram/><p>"The gap is the opening's size less the lid's."</p></div>
    </PadForm>
    <div class="choices">
      <h2>"What each limit would give"</h2>
      for choice in @choices key choice.loosest.units {
        <Choice
          choice={choice}
          on.choose={choose(choice.loosest) catch mistake { @draft.point_out(mistake) }}
        />
      }
    </div>
  </section>
}

view Choice(choice: Tradeoff, on.choose) {
  stock = workday.yard.stock
  tanks = stock.tanks.size - stock.aside_of(:tank).size

  <button aria-pressed={choice.loosest == stock.clearance.loosest} on.click={on.choose()}>
    <span class="limit">"Up to {choice.loosest} mm"</span>
    if choice.pairs is some(pairs) {
      <progress aria-hidden="true" max={tanks} value={pairs}></progress>
      <span class="count">{pairs.with_noun("pair", "pairs")}</span>
    }
  </button>
}

// A lid in its opening, cut through the middle.
view GapDiagram() {
  <svg viewBox="0 0 180 60" aria-hidden="true">
    <rect class="gap" x="42" y="14" width="96" height="26"/>
    <path
      class="wall"
      d="M2 58Q8 36 28 32V14h14v30Q22 44 18 58zM178 58q-6-22-26-26V14h-14v30q20 0 24 14z"
    />
    <path class="wall" d="M53 14h27V5h20v9h27v26H53z"/>
  </svg>
}
