.colors { display: grid; grid-template-columns: repeat(6, 1fr); gap: 0.4rem; margin-bottom: 0.5rem }

button { flex-direction: column; gap: 0.1rem; min-width: 0; height: var(--glove); padding: 0; border-color: var(--line); box-shadow: none; font-size: calc(var(--glove) / 3) }
button span { font-size: 1rem; line-height: 1.2 }
button[aria-pressed="true"] { border: 3px solid var(--ink); background: var(--marker) }
