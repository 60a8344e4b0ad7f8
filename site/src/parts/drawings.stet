// Pictures of the pieces. They're only decoration, since the words beside them say the same.
import ../pieces { Color }

pub view TankDrawing(color: Color, has_lid: Bool = false) {
  <svg class="drawing plastic-{color.name}" viewBox="0 0 120 140" aria-hidden="true">
    <ellipse class="ground" cx="60" cy="126" rx="59" ry="12"/>
    <path class="body" d="M8 42C14 24 36 16 60 16s46 8 52 26v78c0 18-104 18-104 0z"/>
    <path class="shine" d="M19 49l11 3v78l-11-3z"/>
    for y in 42..=102 by 20 { <path class="rib" d="M8 {y}c0 17 104 17 104 0"/> }
    if has_lid {
      <path class="body" d="M35 15v8c0 11 50 11 50 0v-8z"/>
      <ellipse class="body" cx="60" cy="15" rx="25" ry="8"/>
      <ellipse class="shine" cx="60" cy="15" rx="17" ry="4.5"/>
    } else {
      <ellipse class="body" cx="60" cy="24" rx="25" ry="9"/>
      <ellipse class="opening" cx="60" cy="24" rx="20" ry="6"/>
    }
  </svg>
}

pub view LidDrawing(color: Color) {
  <svg class="drawing plastic-{color.name}" viewBox="0 0 120 140" aria-hidden="true">
    <ellipse class="ground" cx="60" cy="104" rx="50" ry="14"/>
    <path class="body" d="M8 64v14c0 35 104 35 104 0V64z"/>
    <ellipse class="body" cx="60" cy="64" rx="52" ry="26"/>
    <ellipse class="shine" cx="60" cy="64" rx="41" ry="19"/>
    <path class="rib" d="M34 52l52 24M86 52L34 76"/>
    <ellipse class="body" cx="60" cy="63" rx="12" ry="6"/>
  </svg>
}

pub view Swatch(color: Color) { <span class="swatch plastic-{color.name}"></span> }
