// Each leftover tank with the lid that would rescue it, then the spare lids, and then what's aside.
import icons { Icon }
import ../leftovers { leftovers, most_wanted_first, rescue, uncontested }
import ../parts/drawings { Swatch, TankDrawing }
import ../parts/order_tag { OrderTag }
import ../pieces { Kind, Piece }
import ../wording
import ../workday

pub view LeftOver() {
  live tanks = most_wanted_first(workday.yard)
  live lids = leftovers(workday.yard, :lid)

  <section class="left-over">
    <div class="heading">
      if workday.yard.stock.tanks.is_empty() {
        <h1>"There are no tanks yet"</h1>
      } else if workday.yard.pairs().size == workday.yard.stock.tanks.size {
        <h1>"Every tank has a lid"</h1>
      } else if @tanks.is_empty() {
        <h1>
          "{workday.yard.stock.aside_of(:tank).size.with_noun("tank needs", "tanks need")} checking"
        </h1>
      } else {
        <h1>"{@tanks.size.with_noun("tank needs", "tanks need")} a lid"</h1>
      }
      if not @tanks.is_empty() or not workday.aside_pieces.is_empty() {
        <button on.click={Window.print()}><Icon name={icons.printer}/>"Print"</button>
      }
    </div>
    <ul class="tanks">
      for tank in @tanks key tank.number { <Tank tank={tank}/> }
    </ul>
    if not @lids.is_empty() {
      <h2>{@lids.size.with_noun("spare lid", "spare lids")}</h2>
      <ul class="lids">
        for lid in @lids key lid.number { <Listed kind={:lid} piece={lid}/> }
      </ul>
    }
    if not workday.aside_pieces.is_empty() {
      <h2>{wording.aside_count(workday.aside_pieces.size)}</h2>
      <ul class="aside">
        for aside in workday.aside_pieces key aside {
          <Listed kind={aside.kind} piece={aside.piece}/>
        }
      </ul>
    }
  </section>
}

view Listed(kind: Kind, piece: Piece) {
  <li>
    <Swatch color={piece.color}/>
    <strong>" {kind.label} {piece.number}"</strong>
    " {piece.color.name}, {piece.size} mm"
  </li>
}

view Tank(tank: Piece) {
  <li>
    <div class="which">
      <div class="picture"><TankDrawing color={tank.color}/></div>
      <div>
        <h2>"Tank {tank.number}"</h2>
        <p class="soft">"Opening {tank.size} mm"</p>
        if workday.yard.stock.is_on_order(tank) { <OrderTag/> }
      </div>
    </div>
    <div class="rescue">
      if rescue(tank, workday.yard.stock.clearance) is some(range) {
        <p>"Needs a {tank.color.name} lid of"</p>
        <p><strong>"{range.smallest}–{range.largest}"</strong>" mm"</p>
        if wording.contested(range, uncontested(workday.yard, tank)) is some(warning) {
          <p>{warning}</p>
        }
      } else {
        <p>"No lid is small enough. Check the opening's size."</p>
      }
    </div>
    <p class="soft">{wording.why_left_over(workday.yard, tank)}</p>
  </li>
}
