// For each color, a row of tanks above a row of lids, with a line for each pair.
import ../pieces { Color, Kind, Pair, Piece }
import ../yard { Yard }
import ./drawings { Swatch }

const column_width = 68
const height = 176
const tank_y = 46
const lid_y = 130

fn x_of(column: Int) -> Int { column * column_width + column_width / 2 }

fn by_size(pieces: [Piece], color: Color) -> List<Piece> {
  pieces.filter(piece => piece.color == color).sorted_by(piece => piece.size.units)
}

pub view YardMap(yard: Yard) {
  <div class="map" role="region" aria-label="Map of the pairs" tabindex="0">
    <p class="legend">
      "Tanks above lids, smallest first. Yellow is left over."<br/>
      <span class="suggested">"To try"</span>
      <span class="fitted">"Fitted"</span>
      <span class="rejected">"Didn't fit"</span>
    </p>
    for color in Color.all { <ColorMap yard={yard} color={color}/> }
  </div>
}

view ColorMap(yard: Yard, color: Color) {
  live tanks = by_size(yard.stock.tanks, color)
  live lids = by_size(yard.stock.lids, color)

  width = max(@tanks.size, @lids.size) * column_width

  if width == 0 { return }

  <figure class="of-{color.name}">
    <figcaption><Swatch color={color}/>" {color.label}"</figcaption>
    <svg width={width} height={height} role="img" aria-label="The {color.name} tanks and lids">
      <g class="rejected"><Lines pairs={yard.stock.rejected} tanks={@tanks} lids={@lids}/></g>
      <g class="suggested"><Lines pairs={yard.suggested} tanks={@tanks} lids={@lids}/></g>
      <g class="fitted"><Lines pairs={yard.stock.fitted} tanks={@tanks} lids={@lids}/></g>
      <Markers yard={yard} kind={:tank} pieces={@tanks}/>
      <Markers yard={yard} kind={:lid} pieces={@lids}/>
    </svg>
  </figure>
}

view Lines(pairs: [Pair], tanks: [Piece], lids: [Piece]) {
  for i, pair in pairs key i {
    from = tanks.find(pair.tank) else continue
    to = lids.find(pair.lid) else continue
    <line x1={x_of(from)} y1={tank_y + 20} x2={x_of(to)} y2={lid_y - 20}/>
  }
}

view Markers(yard: Yard, kind: Kind, pieces: [Piece]) {
  (y, size_y, corner) = if kind == :tank {
    (tank_y, tank_y - 34, 8)
  } else {
    (lid_y, lid_y + 35, 22)
  }

  for column, piece in pieces key piece.number {
    x = x_of(column)
    is_aside = yard.stock.is_aside(kind, piece)
    <g
      class={kind.name}
      class.alone={not is_aside and yard.pair_of(kind, piece) is none}
      class.aside={is_aside}
      class.done={yard.stock.is_fitted(kind, piece)}
    >
      <rect x={x - 27} y={y - 22} width="54" height="44" rx={corner}/>
      <text class="chalked" x={x} y={y}>"{piece.number}"</text>
      if is_aside { <text class="note" x={x} y={y + 11}>"aside"</text> }
      <text class="size" x={x} y={size_y}>"{piece.size}"</text>
    </g>
  }
}
