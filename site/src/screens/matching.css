.matching { flex: 1; display: flex; flex-direction: column; gap: clamp(0.5rem, 2vh, 1.5rem) }

.top { display: flex; align-items: center; gap: clamp(0.4rem, 2vw, 1.5rem) }
.progress { flex: 1; gap: 0.25rem; font-size: 1.25rem; font-weight: 700 }

.instruction {
  --chalk: min(23cqw, 68cqh);
  position: relative;
  flex: 1;
  display: flex;
  align-items: center;
  min-height: 9rem;
  container-type: size;
}

.digits-3 { --chalk: min(17cqw, 68cqh) }
.digits-4 { --chalk: min(13cqw, 68cqh) }

.half { flex: 1; text-align: center }
.words { font-size: min(5.4cqw, 16cqh); font-weight: 800; line-height: 1.1; letter-spacing: -0.02em }
.piece { display: flex; align-items: center; justify-content: center; gap: 1.5cqw }
.picture { flex: none; width: calc(var(--chalk) * 0.56) }
.chalk { font-size: var(--chalk); font-weight: 900; line-height: 1 }
.details { display: flex; align-items: center; justify-content: center; gap: 0.75rem; font-size: 1.5rem }
.measured { color: var(--soft-ink); font-weight: 700; line-height: 1.1 }
.arrow { display: flex; font-size: 5cqmax }

.answers { display: grid; grid-template-columns: 1fr 1fr; gap: clamp(1rem, 3vw, 2rem) }

.answers button {
  height: clamp(5.5rem, 18vmin, 11rem);
  padding: 0;
  border-width: 4px;
  border-radius: 1.5rem;
  font-size: clamp(1.3rem, 5vw, 3.5rem);
  font-weight: 800;
}

.fits { --tone: var(--good); background: var(--pale-good) }
.misfits { --tone: var(--bad); background: var(--pale-bad) }

.answered .half { opacity: 0.45 }

.stamp {
  position: absolute;
  top: 50%;
  left: 50%;
  padding: 0 0.4em;
  border: 0.08em solid;
  border-radius: 0.2em;
  color: var(--tone);
  font-size: 9cqw;
  font-weight: 900;
  white-space: nowrap;
  translate: -50% -50%;
  rotate: -6deg;
}

@media (prefers-reduced-motion: no-preference) {
  .stamp { animation: stamp 140ms ease-out }
}

@keyframes stamp { from { scale: 1.4; opacity: 0 } }

/* These stay in one row, so that they take no room from the instruction. */
@media (max-width: 45rem) {
  .top :global(button) { flex-direction: column; gap: 0; max-width: 4.75rem; padding: 0 0.25rem; font-size: 1rem; line-height: 1.1; white-space: normal }
  .progress { font-size: min(1.25rem, 4.1vw); white-space: nowrap }
}

@media (orientation: portrait) {
  .instruction { --chalk: min(40cqw, 32cqh); flex-direction: column; justify-content: space-evenly; min-height: 14rem }
  .digits-3, .digits-4 { --chalk: min(28cqw, 32cqh) }
  .half { flex: none }
  .words { font-size: min(11cqw, 8cqh) }
  .details { font-size: min(1.5rem, 5cqh) }
  .arrow { display: none }
}
