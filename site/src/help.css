.help { width: 36rem }
h2 { color: var(--gold); font-size: 1.6rem; outline: none }
p { color: var(--paper) }

ul {
  display: grid;
  grid-template-columns: repeat(4, 1fr);
  gap: 0.5rem;
  padding: 0;
  font-size: 0.875rem;
  line-height: 1.2;
  text-align: center;
  list-style: none;
}

li { margin: 0 }
svg { display: block; width: 3.25rem; margin: 0 auto 0.25rem; overflow: visible }
path { fill: none; stroke: var(--false-glow); stroke-width: 3.5; stroke-linejoin: round }

@media (forced-colors: active) {
  path { stroke: CanvasText }
}
