.page { display: flex; flex-direction: column; height: 100dvh; background: var(--ground) }

main { flex: 1; display: flex; flex-direction: column; min-height: 0; padding: 1.25rem; overflow-y: auto }

footer {
  display: flex;
  align-items: center;
  gap: 1rem;
  padding: 0.5rem 1.25rem 0.7rem;
  border-top: 2px solid var(--line);
  background: var(--shade);
}

.news { flex: 1; font-weight: 600; line-height: 1.2 }
