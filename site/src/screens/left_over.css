.left-over { display: grid; gap: 1rem }

ul { display: grid; grid-template-columns: repeat(auto-fill, minmax(19rem, 1fr)); gap: 1rem; margin: 0; padding: 0; list-style: none }
li { margin: 0; padding: 0.9rem; border: 2px solid var(--line); border-radius: var(--radius); background: var(--paper); line-height: 1.25; break-inside: avoid }

.tanks li { display: grid; align-content: start; gap: 0.75rem }
.which { display: flex; align-items: center; gap: 1rem }
.which h2 { font-size: 2.25rem }
.picture { flex: none; width: 4.75rem }

.rescue { padding: 0.6rem 0.75rem; border-radius: 0.6rem; background: var(--marker); font-weight: 600 }
.rescue strong { font-size: 2.1rem; font-weight: 900 }
