// Each leftover tank with the lid that would rescue it, and then the spare lids.
import icons { Icon }
import ../leftovers { contested_under, leftovers, rescue }
import ../parts/drawings { Swatch, TankDrawing }
import ../pieces { Piece }
import ../wording
import ../workday

pub view LeftOver() {
  live tanks = leftovers(workday.yard, :tank)
  live lids = leftovers(workday.yard, :lid)

  <section class="left-over">
    <div class="heading">
      if workday.yard.stock.tanks.is_empty() {
        <h1>"There are no tanks yet"</h1>
      } else if @tanks.is_empty() {
        <h1>"Every tank has a lid"</h1>
      } else {
        <h1>"{@tanks.size.with_noun("tank needs", "tanks need")} a lid"</h1>
        <button on.click={Window.print()}><Icon name={icons.printer}/>"Print"</button>
      }
    </div>
    <ul class="tanks">
      for tank in @tanks key tank.number { <Tank tank={tank}/> }
    </ul>
    if not @lids.is_empty() {
      <h2>{@lids.size.with_noun("spare lid", "spare lids")}</h2>
      <ul class="lids">
        for lid in @lids key lid.number {
          <li>
            <Swatch color={lid.color}/>
            <strong>" Lid {lid.number}"</strong>
            " {lid.color.name}, {lid.size} mm"
          </li>
        }
      </ul>
    }
  </section>
}

view Tank(tank: Piece) {
  <li>
    <div class="which">
      <div class="picture"><TankDrawing color={tank.color}/></div>
      <div><h2>"Tank {tank.number}"</h2><p class="soft">"Opening {tank.size} mm"</p></div>
    </div>
    <div class="rescue">
      if rescue(tank, workday.yard.stock.clearance) is some(range) {
        <p>"Needs a {tank.color.name} lid of"</p>
        <p><strong>"{range.smallest}–{range.largest}"</strong>" mm"</p>
        if contested_under(workday.yard, tank) is some(size) {
          <p>"Under {size} mm, it may go to another tank."</p>
        }
      } else {
        <p>"No lid is small enough. Check the opening's size."</p>
      }
    </div>
    <p class="soft">{wording.why_left_over(workday.yard, tank)}</p>
  </li>
}
