.pairs { display: grid; grid-template-columns: minmax(0, 1fr); gap: 1rem }
hgroup p { margin: 0; font-size: 1.15rem }
.fitted { color: var(--good); font-weight: 800 }
.row-button { width: 7.25rem; padding: 0; font-size: 1.15rem }

@media (min-width: 56rem) {
  .pairs { flex: 1; grid-template: auto minmax(0, 1fr) / 32rem minmax(0, 1fr); min-height: 20rem }
  .heading { grid-column: span 2 }
  .yard-table { max-height: 100% }
}
