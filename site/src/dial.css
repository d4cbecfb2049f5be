.enamel { fill: var(--paper); stroke: url(#brass); stroke-width: 8 }
.scale { fill: none; stroke-width: 4; stroke-linecap: round; stroke-linejoin: round }
.true { stroke: var(--true-ink) }
.even { stroke: var(--brass); stroke-width: 18; stroke-linecap: butt }
.false { stroke: var(--false-ink) }
.needle { fill: var(--ink); transition: rotate 0.1s ease-out }
.pivot { fill: url(#brass); stroke: var(--ink); stroke-width: 2 }

text { fill: var(--ink); font-size: 20px; text-anchor: middle }
.reading { font-size: 30px; font-weight: 700 }
.wage { fill: var(--true-ink); font-size: 76px; font-weight: 700 }

.star { fill: none; stroke: #9a6b16; stroke-width: 2; stroke-linejoin: round }
.star.earned { fill: #eeb22e }

.sign { transform-origin: 0 -100px; rotate: -3deg }
.sign rect { fill: #6e1a10; stroke: url(#brass); stroke-width: 6 }
.sign text { fill: var(--paper); font-size: 28px }
.sign .closed { font-size: 60px; font-weight: 700 }
.cord { fill: none; stroke: var(--ink); stroke-width: 3 }

@media (prefers-reduced-motion: no-preference) {
  .star { animation: arrive 0.5s cubic-bezier(0.3, 1.8, 0.5, 1) backwards }
  .sign { animation: swing 2s ease-in-out }
}

@keyframes arrive {
  from { transform: scale(0) rotate(-90deg) }
}

@keyframes swing {
  0% { rotate: 28deg; opacity: 0 }
  25% { rotate: -18deg; opacity: 1 }
  50% { rotate: 7deg }
  75% { rotate: -8deg }
}
