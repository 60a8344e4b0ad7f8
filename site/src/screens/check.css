.to-measure { display: flex; flex-direction: column; gap: 0.5rem }
h1 { font-size: 1.25rem; font-weight: 700 }

.instruction {
  --chalk: min(36cqw, 24vh);
  flex: 1;
  display: flex;
  flex-direction: column;
  justify-content: center;
  text-align: center;
  container-type: inline-size;
}

.digits-4 { --chalk: min(30cqw, 24vh) }

.words { font-size: min(9.5cqw, 3.25rem); font-weight: 800; line-height: 1.1; letter-spacing: -0.02em }
.piece { display: flex; align-items: center; justify-content: center; gap: 2cqw }
.picture { flex: none; width: calc(var(--chalk) * 0.56) }
.chalk { font-size: var(--chalk); font-weight: 900; line-height: 1 }
.measured { color: var(--soft-ink); font-size: min(1.5rem, 5.5cqw); font-weight: 700; line-height: 1.2 }

.choices { display: flex; gap: 0.75rem }
.choices button { flex: auto; height: clamp(var(--glove), 12vmin, 6rem); padding: 0; font-size: clamp(1.25rem, 3vw, 1.75rem) }
.same { background: var(--pale-good) }

@media (orientation: portrait) {
  .beside-pad { gap: 0.75rem }
  .instruction { --chalk: min(28cqw, 14vh) }
}

/* A phone needs this room for the pad, and the tab gives the count. */
@media (max-width: 30rem) {
  h1 { display: none }
  .instruction { --chalk: 25cqw }
}
