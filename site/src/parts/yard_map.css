.map { display: flex; flex-direction: column; gap: 0.6rem; overflow-y: auto }

figure { flex: none; margin: 0; padding: 0.5rem 0.75rem; border: 2px solid var(--line); border-radius: var(--radius); background: var(--paper); overflow-x: auto }
figcaption { position: sticky; left: 0; margin: 0; color: var(--ink); font-size: 1.2rem; font-weight: 800 }
svg { display: block; max-width: none }

.suggested { --tone: var(--ink); stroke-width: 2.5 }
.fitted { --tone: var(--good); stroke-width: 8 }
.rejected { --tone: var(--bad); stroke-width: 3; stroke-dasharray: 3 5 }
line { stroke: var(--tone) }

rect { fill: var(--paper); stroke: var(--ink); stroke-width: 2.5 }
.done rect { fill: var(--pale-good) }
.alone rect { fill: var(--marker); stroke-dasharray: 5 4 }
.aside rect { fill: var(--shade); stroke: var(--soft-ink) }

text { text-anchor: middle; dominant-baseline: central }
.chalked { fill: var(--ink); font-size: 21px; font-weight: 800 }
.size { fill: var(--soft-ink); font-size: 16px }
.aside .chalked { translate: 0 -7px }
.note { fill: var(--ink); font-size: 13px; font-weight: 700 }

.legend { font-size: 1rem; font-weight: 600 }
.legend span { display: inline-block; margin-right: 1rem }
.legend span::before { content: ""; display: inline-block; width: 1.75rem; margin-right: 0.4rem; border-top: 3px solid var(--tone); vertical-align: middle }
.legend .fitted::before { border-top-width: 8px }
.legend .rejected::before { border-top-style: dotted }
