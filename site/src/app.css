.page { display: flex; flex-direction: column; height: 100dvh; background: var(--ground) }

.title { font-size: clamp(1.15rem, 2.3vw, 1.45rem); font-weight: 800; line-height: 1.15 }
.figure { color: var(--soft-ink); font-size: 1rem; line-height: 1.15 }

main { flex: 1; display: flex; min-height: 0 }

.screen {
  flex: 1;
  display: flex;
  flex-direction: column;
  margin: 0;
  padding: 1rem max(1.25rem, 50vw - 42rem) 1.25rem;
  overflow-y: auto;
}

footer {
  display: flex;
  align-items: center;
  gap: 1rem;
  padding: 0.5rem 1.25rem 0.7rem;
  border-top: 2px solid var(--line);
  background: var(--shade);
}

.messages { flex: 1 }
.news { font-weight: 600; line-height: 1.2 }

@media (max-height: 44rem) {
  .screen { padding-block: 0.6rem 0.8rem }
}

@media (max-width: 45rem) {
  .screen { padding: 0.75rem }
  footer { gap: 0.5rem; padding-inline: 0.75rem }
  footer > :global(button) { flex-direction: column; gap: 0; width: 4rem; padding: 0 0.25rem; font-size: 1rem; line-height: 1.1; white-space: normal }
  .messages { margin-block: -0.35rem }
  .news { font-size: 1rem }
}

@media print {
  .page, main, .screen { display: block; height: auto; overflow: visible; background: none }
  footer { display: none }
}
