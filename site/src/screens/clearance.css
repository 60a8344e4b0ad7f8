.meaning { display: flex; align-items: center; gap: 1rem; min-height: calc(var(--glove) + 0.5rem); font-weight: 600; line-height: 1.2 }
svg { flex: none; width: min(11rem, 40%) }
.gap { fill: var(--marker) }
.wall { fill: #989fa3; stroke: var(--ink); stroke-width: 2.5; stroke-linejoin: round }

.limits { display: flex; flex-direction: column; gap: 0.75rem }
button { flex: 1; justify-content: start; gap: 1rem; max-height: 5.5rem; padding: 0 1rem }
button[aria-pressed="true"] { border-width: 3px; background: var(--marker) }
progress { flex: 1; min-width: 0 }
.count { min-width: 4.2em; font-size: 1.5rem; font-weight: 800; text-align: end }
