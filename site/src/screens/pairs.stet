// Every pair at once, whether it's fitted or still to try.
import fields
import extra/data_table { actions_column, column }
import ../parts/drawings { Swatch }
import ../parts/shipping { ShipButton }
import ../parts/yard_map { YardMap }
import ../pieces { Millimeters, Pair }
import ../workday

data Row { pair: Pair, gap: Millimeters, is_fitted: Bool }
pub Row is fields.Fields

pub view Pairs() {
  live rows = workday.yard.pairs()
    .map(pair => Row { pair, gap: pair.gap(), is_fitted: workday.yard.stock.fitted.has(pair) })

  <section class="pairs">
    <div class="heading">
      <hgroup>
        <h1>"{@rows.size.with_noun("pair", "pairs")}, {workday.yard.stock.fitted.size} fitted"</h1>
        gaps = @rows.map(row => row.gap)
        if gaps.min() is some(tightest) and gaps.max() is some(loosest) {
          <p class="soft">"The tightest gap is {tightest} mm, and the loosest is {loosest} mm."</p>
        }
      </hgroup>
      <ShipButton/>
    </div>
    <PairTable rows={@rows}/>
    if not workday.yard.stock.tanks.is_empty() { <YardMap yard={workday.yard}/> }
  </section>
}

view PairTable(rows: List<Row>) {
  live columns = [
    column("pair.tank.number", "Tank", width: 112),
    column("pair.lid.number", "Lid", width: 80),
    column("gap", "Gap", width: 72),
    column("is_fitted", "State", width: 88),
    actions_column("Action", width: 140),
  ]

  live table = data_table.table(
    rows,
    row => "{row.pair.tank.number}",
    @columns,
    default_sort: "pair.tank.number",
    is_paged: false,
  )

  <data_table.Table
    class="yard-table"
    table={@table}
    cards={false}
    label="The pairs"
    empty="There are no pairs yet."
  >
    view cell(row, field) {
      match field {
        "pair.tank.number" => <span>
          <strong>"{row.pair.tank.number} "</strong><Swatch color={row.pair.tank.color}/>
        </span>
        "pair.lid.number" => <strong>"{row.pair.lid.number}"</strong>
        "gap" => "{row.gap}"
        "is_fitted" => if row.is_fitted { <span class="fitted">"Fitted"</span> } else { "To try" }
        else => <RowButton row={row}/>
      }
    }
  </data_table.Table>
}

view RowButton(row: Row) {
  tank = row.pair.tank.number

  if row.is_fitted {
    <button
      class="row-button"
      aria-label="Take apart tank {tank}"
      on.click={workday.apply_or_say_why(:take_apart(row.pair))}
    >
      "Take apart"
    </button>
  } else {
    <button class="row-button" aria-label="Try now: tank {tank}" on.click={workday.try_now(tank)}>
      "Try now"
    </button>
  }
}
