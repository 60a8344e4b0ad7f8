.unsaved { margin: 0; padding: 0.15rem 0.5rem; border-radius: 0.4rem; background: var(--bad); color: var(--paper); font-size: 1.1rem; line-height: 1.2 }
:global(dialog) .unsaved { margin-bottom: 0.35rem }

/* A narrow screen needs this room for the instruction and the pad. */
@media (max-width: 45rem) {
  .unsaved { padding-inline: 0.25rem; font-size: 1rem; text-align: center }
  span { display: none }
}
