.plastic-black { --plastic: #3a3e42 }
.plastic-green { --plastic: #38804f }
.plastic-blue { --plastic: #3479c4 }
.plastic-beige { --plastic: #dcc394 }
.plastic-gray { --plastic: #989fa3 }
.plastic-white { --plastic: #fff }

.drawing { display: block; width: 100%; height: auto }
.ground { fill: #0000001a }
.body { fill: var(--plastic); stroke: var(--ink); stroke-width: 2.5; stroke-linejoin: round }
.shine { fill: #ffffff38 }
.rib { fill: none; stroke: #00000066; stroke-width: 2.5; stroke-linecap: round }
.opening { fill: #07090a }

.swatch {
  display: inline-block;
  flex: none;
  width: 1.2em;
  height: 1.2em;
  border: 2px solid var(--ink);
  border-radius: 50%;
  background: var(--plastic);
  vertical-align: -0.22em;
}
