.gauge { display: flex; flex-wrap: wrap; align-items: center; justify-content: center; gap: 0.25rem 1rem }
strong { font-size: 1.6rem; font-weight: 800; margin-inline: 1rem; text-align: center }
span { color: var(--soft-ink); font-size: 1.1rem; font-weight: 600 }

.track {
  position: relative;
  width: min(20rem, 30vw);
  height: 1rem;
  border: 2px solid var(--ink);
  border-radius: 1rem;
  background: linear-gradient(to right, var(--pale-good), var(--marker));
}

.needle { position: absolute; inset-block: -0.55rem; width: 0.5rem; border-radius: 1rem; background: var(--ink); translate: -50% }

@media (max-width: 45rem) {
  strong { flex-basis: 100% }
}
