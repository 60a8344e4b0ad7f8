// The screen for setting how tight and how loose a fit may be.
import ../limits { Limit, LimitRange, limit_range, limits }
import ../parts/pad { Draft, PadForm }
import ../pieces { Clearance, Gap }
import ../typing { Typed, read_clearance, read_gap }
import ../workday

fn allow(clearance: Clearance) {
  if clearance != workday.yard.stock.clearance {
    workday.apply_or_say_why(:set_clearance(clearance))
  }
}

pub view ClearanceScreen() {
  var draft = Draft {}
  var last_pressed: LimitRange? = none

  live in_force = workday.yard.stock.clearance
  live shown = Typed { first: "{@in_force.tightest}", second: "{@in_force.loosest}" }

  // The tightest gap that a limit would be saved with, or none if it's mistyped.
  live tightest: Gap? = some(read_gap(@draft.typed.or_else(@shown).first, :first)) catch _ { none }
  live range = limit_range(@in_force, @tightest, @last_pressed)
  live offered = limits(workday.yard.stock, @range, @tightest)

  fn press(limit: Limit) {
    clearance = read_clearance(Typed { ..@draft.typed, second: "{limit.loosest}" }.or_else(@shown))
    @last_pressed = @range
    allow(clearance)
    @draft = Draft {}
  }

  fn save() {
    allow(read_clearance(@draft.typed.or_else(@shown)))
    (@last_pressed, @draft) = (none, Draft {})
  }

  <section class="beside-pad">
    <PadForm
      draft={edit @draft}
      first_label="Tightest gap, mm"
      second_label="Loosest gap, mm"
      shown={@shown}
      finish="Save"
      on.finish={save() catch mistake { @draft.point_out(mistake) }}
    >
      <div class="meaning"><GapDiagram/><p>"The gap is the opening's size less the lid's."</p></div>
    </PadForm>
    <div class="limits">
      <h2>"What each limit would give"</h2>
      for limit in @offered key limit.loosest.units {
        <LimitButton
          limit={limit}
          on.press={press(limit) catch mistake { @draft.point_out(mistake) }}
        />
      }
    </div>
  </section>
}

view LimitButton(limit: Limit, on.press) {
  stock = workday.yard.stock
  tanks = stock.tanks.size - stock.aside_of(:tank).size

  <button aria-pressed={limit.loosest == stock.clearance.loosest} on.click={on.press()}>
    <span class="limit">"Up to {limit.loosest} mm"</span>
    if limit.pairs is some(pairs) {
      <progress aria-hidden="true" max={tanks} value={pairs}></progress>
      <span class="count">{pairs.with_noun("pair", "pairs")}</span>
    }
  </button>
}

// A lid in its opening, cut through the middle.
view GapDiagram() {
  <svg viewBox="0 0 180 60" aria-hidden="true">
    <rect class="gap" x="42" y="14" width="96" height="26"/>
    <path
      class="wall"
      d="M2 58Q8 36 28 32V14h14v30Q22 44 18 58zM178 58q-6-22-26-26V14h-14v30q20 0 24 14z"
    />
    <path class="wall" d="M53 14h27V5h20v9h27v26H53z"/>
  </svg>
}
