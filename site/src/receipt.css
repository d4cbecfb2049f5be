.receipt {
  position: relative;
  container-type: inline-size;
  padding: 1.25rem 1.1rem 1.1rem;
  color: var(--ink);
  background: linear-gradient(#d8c9a6, var(--paper) 1.5rem);
}

/* The lower edge is torn. */
.receipt::after {
  content: "";
  position: absolute;
  inset: calc(100% - 1px) 0 auto;
  height: 8px;
  background: conic-gradient(from -45deg at bottom, var(--paper) 90deg, transparent 0) top / 14px 8px repeat-x;
}

h2 { margin: 0 0 0.75rem; font-size: 1.2rem; text-align: center }
svg { display: block; width: 100% }

.heading text { fill: var(--ink); font-size: 10.5px; text-anchor: middle }
.unknown { fill: #fff; stroke: #77838c }
.good { fill: #e8b440; stroke: #9a6b16 }
.fake { fill: #2f282e; stroke: var(--false-ink); stroke-width: 1.5 }

.none-yet { margin: 0.75rem 0 0; font-size: 0.9rem; font-style: italic; text-align: center }

/* A reversed column stays scrolled to its end, where the newest drop is. */
.roll {
  display: flex;
  flex-direction: column-reverse;
  max-height: max(6rem, 100svh - 28rem);
  margin-bottom: 0.75rem;
  overflow-y: auto;
  /* A scrollbar would push the strips out of line with the coins above them. */
  scrollbar-width: none;
}

ol { margin: 0; padding: 0; list-style: none }
li { margin: 0 }
path { fill: none; stroke-linecap: round; vector-effect: non-scaling-stroke }
.left-out { stroke: #33261a44; stroke-width: 1.5 }
.jagged { stroke: var(--false-ink); stroke-width: 2 }
.clean { stroke: var(--true-ink); stroke-width: 4 }

dl { display: block; margin: 0; padding-top: 0.75rem; border-top: 1px dashed #33261a88; font-size: 0.95rem }
dl div { display: flex; justify-content: space-between }
dt { color: inherit; font-size: inherit; font-weight: 400 }
dd { margin: 0; font-weight: 700 }

.end-run {
  width: 100%;
  height: auto;
  margin-top: 0.6rem;
  padding: 0.3rem;
  border: 1px solid #33261a88;
  color: var(--ink);
  background: none;
  white-space: normal;
}

.end-run:hover { background: #33261a14 }
.receipt:has(.end-run) .roll { max-height: max(3rem, 100svh - 31rem) }

/* A contrast theme takes the paper away. A ring is then told by its shape, and an unmarked coin is hollow. */
@media (forced-colors: active) {
  .heading text { fill: CanvasText }
  .unknown, .left-out, .jagged, .clean { stroke: CanvasText }
  .unknown { fill: Canvas }
  .fake { fill: var(--false-ink) }
}
