nav { display: grid; align-content: start; gap: 0.125rem }

.day, .run {
  display: grid;
  grid-template: auto auto / 1fr auto;
  grid-auto-flow: column;
  gap: 0 0.5rem;
  padding: clamp(0.05rem, 1.6svh - 0.55rem, 0.6rem) 0.75rem;
  border-left: 3px solid transparent;
  border-radius: 0.25rem;
  line-height: 1.2;
  text-align: left;
}

.run strong { color: var(--gold) }
.run small:first-of-type { grid-area: 2 / 1 / auto / span 2 }
.best-run { grid-area: 1 / 2; align-self: center }

:is(.day, .run):hover { background: #ffffff12 }
:is(.day, .run)[aria-current="true"] { border-color: var(--gold); background: #0005 }
:is(.day, .run) small { color: var(--faded); font-size: 0.875rem }

.next-steps { display: flex; gap: 0.75rem }

.next-steps button {
  flex: 0 1 auto;
  height: var(--button-height);
  padding: 0 min(3.5vw, 1.5 * var(--unit));
  border-radius: 2rem;
  font-size: min(4.2vw, 1.15 * var(--unit));
  font-weight: 700;
  line-height: 1.1;
  white-space: normal;
}

.next-steps .primary { color: var(--ink); background: linear-gradient(#ffe29a, var(--brass)) }

.stars { display: flex; align-items: center; color: var(--gold) }
.won { fill: currentColor }
.missed { opacity: 0.35 }
.best { text-align: right }

/* In a contrast theme, the chosen day has the theme's own two colors, swapped. */
@media (forced-colors: active) {
  .day, .run { background: Canvas }

  :is(.day, .run)[aria-current="true"] {
    forced-color-adjust: none;
    border-color: CanvasText;
    outline-color: CanvasText;
    color: Canvas;
    background: CanvasText;
  }

  :is(.day, .run)[aria-current="true"] :is(strong, small, .stars) { color: inherit }
}
