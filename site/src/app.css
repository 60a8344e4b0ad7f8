.page { display: flex; flex-direction: column; height: 100dvh; background: var(--ground) }

.title { font-size: clamp(1.15rem, 2.3vw, 1.45rem); font-weight: 800; line-height: 1.15 }
.figure { color: var(--soft-ink); font-size: 1rem; line-height: 1.15 }

main { flex: 1; display: flex; min-height: 0 }

.screen {
  flex: 1;
  display: flex;
  flex-direction: column;
  margin: 0;
  padding: 1rem max(1.25rem, 50vw - 42rem) 1.25rem;
  overflow-y: auto;
}

footer {
  display: flex;
  align-items: center;
  gap: 1rem;
  padding: 0.5rem 1.25rem 0.7rem;
  border-top: 2px solid var(--line);
  background: var(--shade);
}

.news { flex: 1; font-weight: 600; line-height: 1.2 }

@media print {
  .page, main, .screen { display: block; height: auto; overflow: visible; background: none }
  footer { display: none }
}
