// What the Match screen says when there's no pair to try.
import ../parts/drawings { TankDrawing }
import ../pieces { Color, Kind }
import ../workday

const most_drawn = 16

pub view Idle() {
  stock = workday.yard.stock
  missing = Kind.all.filter(kind => stock.pieces(kind).is_empty())

  <section class="notice">
    match missing {
      [] => if stock.fitted.is_empty() { <NothingFits/> } else { <Finished/> }
      [kind] => <Missing kind={kind}/>
      else => <Welcome/>
    }
  </section>
}

view Welcome() {
  <Lineup colors={[:black, :green, :beige, :blue]}/>
  <h1>"Tank and Lid Matcher"</h1>
  <p>
    "Enter each tank and lid as you measured it. You'll be told which lid goes on which tank, so that as many as possible leave with a good fit."
  </p>
  <div class="row">
    <button class="primary" on.click={workday.apply_or_say_why(:load_sample)}>
      "Try the sample yard"
    </button>
    <button on.click={workday.show(:tanks)}>"Enter my tanks"</button>
  </div>
}

view Missing(kind: Kind) {
  <h1>"There are no {kind.plural} yet"</h1>
  <button class="primary" on.click={workday.show(if kind == :tank { :tanks } else { :lids })}>
    "Enter {kind.plural}"
  </button>
}

view NothingFits() {
  <h1>"There are no pairs to try"</h1>
}

view Finished() {
  fitted = workday.yard.stock.fitted

  <Lineup colors={fitted[..min(fitted.size, most_drawn)].map(pair => pair.tank.color)}/>
  <h1>"{fitted.size.with_noun("tank", "tanks")} ready to go"</h1>
}

view Lineup(colors: [Color]) {
  <div class="lineup">
    for i, color in colors key i { <div><TankDrawing color={color} has_lid={true}/></div> }
  </div>
}
