.takings {
  max-height: var(--most-takings-height, none);
  margin: 0 0 0.5rem;
  padding: 0;
  font-size: min(0.9rem, 7cqi);
  scrollbar-color: #33261a88 transparent;
  scrollbar-width: thin;
}

.takings :global(table) { width: 100%; min-width: 0; table-layout: auto; font-size: inherit }

.takings :global(:is(th, td)) {
  height: auto;
  padding: 0.05rem 0.15em;
  border: 0;
  color: var(--ink);
  background: var(--paper);
  font-size: inherit;
  line-height: 1.25;
}

.takings :global(th) { font-weight: 700 }
.takings :global(:is(th, td):first-child) { width: 3em; text-align: left }
