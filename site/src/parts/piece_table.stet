import fields
import icons { Icon }
import extra/data_table { actions_column, column }
import ../pieces { Kind, Piece }
import ../wording
import ../workday
import ./drawings { Swatch }
import ./order_tag { OrderTag }

data Row { piece: Piece, partner: Text, is_on_order: Bool }
pub Row is fields.Fields

// The latest piece is on top, where he can check what he has just typed.
pub view PieceTable(kind: Kind, on.change: Piece) {
  live rows = workday.yard.stock.pieces(kind).reversed().map(piece => Row {
    piece,
    partner: wording.partner(workday.yard, kind, piece),
    is_on_order: kind == :tank and workday.yard.stock.is_on_order(piece),
  })

  live columns = [
    column("piece.number", kind.label, width: 80),
    column("piece.color", "Color", width: 108),
    column("piece.size", "mm", width: 84),
    column("partner", "Match", width: 128),
    actions_column("Change", width: 84),
  ]

  live table = data_table.table(@rows, row => "{row.piece.number}", @columns, is_paged: false)

  <data_table.Table
    class="yard-table"
    table={@table}
    cards={false}
    label="The {kind.plural}"
    empty="No {kind.plural} yet. Add the first with the pad."
  >
    view cell(row, field) {
      match field {
        "piece.number" => <strong>"{row.piece.number}"</strong>
        "piece.color" => {
          <span><Swatch color={row.piece.color}/>" {row.piece.color.label}"</span>
          if row.is_on_order { <div class="order"><OrderTag/></div> }
        }
        "piece.size" => "{row.piece.size}"
        "partner" => "{row.partner}"
        else => <button
          class="square"
          aria-label="Change {kind.name} {row.piece.number}"
          on.click={on.change(row.piece)}
        >
          <Icon name={icons.pencil}/>
        </button>
      }
    }
  </data_table.Table>
}
