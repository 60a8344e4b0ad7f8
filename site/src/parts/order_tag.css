/* It's dark in an outline, since a printer leaves out backgrounds. */
.order-tag { display: inline-block; padding: 0 0.3em; border: 2px solid var(--ink); border-radius: 0.35em; background: #fff4c7; color: var(--ink); font-weight: 800; line-height: 1.1; white-space: nowrap }
