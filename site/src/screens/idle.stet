// What the Match screen says when there's no pair to try.
import ../leftovers { leftovers }
import ../parts/drawings { TankDrawing }
import ../parts/shipping { ShipButton }
import ../pieces { Color, Kind }
import ../wording
import ../workday

const most_drawn = 16

pub view Idle() {
  stock = workday.yard.stock
  missing = Kind.all.filter(kind => stock.pieces(kind).is_empty())

  <section class="notice">
    match missing {
      [] => if stock.fitted.is_empty() { <NothingFits/> } else { <Finished/> }
      [kind] => <Missing kind={kind}/>
      else => <Welcome/>
    }
    if not workday.aside_pieces.is_empty() {
      <div class="row aside">
        <p>"{wording.aside_count(workday.aside_pieces.size)}."</p>
        <button class="primary" on.click={workday.show(:check)}>"Go to Check"</button>
      </div>
    }
  </section>
}

view Welcome() {
  <Lineup colors={[:black, :green, :beige, :blue]}/>
  <h1>"Tank and Lid Matcher"</h1>
  <p>
    "Enter each tank and lid as you measured it. You'll be told which lid goes on which tank, so that as many as possible leave with a good fit."
  </p>
  <div class="row">
    <button class="primary" on.click={workday.apply_or_say_why(:load_sample)}>
      "Try the sample yard"
    </button>
    <button on.click={workday.show(:tanks)}>"Enter my tanks"</button>
  </div>
}

view Missing(kind: Kind) {
  <h1>"There are no {kind.plural} yet"</h1>
  <button class="primary" on.click={workday.show(if kind == :tank { :tanks } else { :lids })}>
    "Enter {kind.plural}"
  </button>
}

view NothingFits() {
  <h1>"There are no pairs to try"</h1>
  if workday.aside_pieces.is_empty() {
    <p>"Each lid is the wrong color, is outside the clearance, or has been tried already."</p>
  }
  <div class="row">
    <button class="primary" on.click={workday.show(:left_over)}>"See what's left over"</button>
    <button on.click={workday.show(:clearance)}>"Change the clearance"</button>
  </div>
}

view Finished() {
  fitted = workday.yard.stock.fitted
  waiting = leftovers(workday.yard, :tank).size

  <Lineup colors={fitted[..min(fitted.size, most_drawn)].map(pair => pair.tank.color)}/>
  <h1>"{fitted.size.with_noun("tank", "tanks")} ready to go"</h1>
  if waiting > 0 {
    <p>"{waiting.with_noun("tank still needs", "tanks still need")} a lid."</p>
  } else if fitted.size == workday.yard.stock.tanks.size {
    <p>"Every tank has a lid."</p>
  }
  <div class="row">
    if waiting > 0 {
      <button class="primary" on.click={workday.show(:left_over)}>"See what's left over"</button>
    }
    <ShipButton/>
  </div>
}

view Lineup(colors: [Color]) {
  <div class="lineup">
    for i, color in colors key i { <div><TankDrawing color={color} has_lid={true}/></div> }
  </div>
}
