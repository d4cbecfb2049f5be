.takings {
  --background: var(--paper);
  --row-background: var(--paper);
  max-height: max(7rem, 100svh - 22rem);
  margin: 0 0 0.5rem;
  padding: 0;
  font-size: 0.9rem;
}

.takings :global(table) { width: 100%; min-width: 0; table-layout: auto }
.takings :global(:is(th, td)) { height: auto; padding: 0.05rem 0.2rem; border: 0; color: var(--ink); background: var(--paper) }
.takings :global(th) { font-weight: 700 }
.takings :global(:is(th, td):first-child) { width: 3.2rem; text-align: left }
