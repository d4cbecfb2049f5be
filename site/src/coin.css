.coin { --edge: #c9d1d6; --groove: #77838c; --figure: #27313a }
.good { --edge: #e8b440; --groove: #9a6b16; --figure: #664208; --seal: var(--true-ink) }
.fake { --edge: #e0523a; --groove: #7d1f13; --figure: #ffe9e2; --seal: var(--false-ink) }

.edge { fill: var(--edge); stroke: #0007 }
.milling { fill: none; stroke: var(--groove); stroke-width: 3.5; stroke-dasharray: 1 2 }
.face { fill: url(#silver); stroke: var(--groove) }
.good .face { fill: url(#gold) }
.fake .face { fill: url(#lead) }
.crack { fill: none; stroke: #120d10; stroke-width: 2 }
.hole { fill: #120d10 }
.nail { fill: url(#silver); stroke: #120d10; stroke-width: 1.2; stroke-linejoin: round }
text { fill: var(--figure); font-size: 27px; font-weight: 700; text-anchor: middle }

/* A nailed coin's number is larger, so its seal moves out of the way. */
.fake text { font-size: 31px; translate: 0 2px }
.fake .seal { translate: 6px 3px }

.spotlight { fill: var(--hint-glow) }
.hinted { --edge: #2a7fd0; --groove: #cfe8ff }
.halo { fill: none; stroke: #fff; stroke-width: 3; opacity: 0 }
.next .halo { opacity: 0.9 }

.seal circle { fill: var(--seal); stroke: var(--paper); stroke-width: 1.5 }
.seal path { fill: none; stroke: #fff; stroke-width: 2.5; stroke-linecap: round; stroke-linejoin: round }

@media (forced-colors: active) {
  .good { --figure: var(--ink) }
}

@media (prefers-reduced-motion: no-preference) {
  .seal { animation: stamp 0.35s ease-out }

  /* A fake slides to its nail from wherever it was, and then the nail is driven in. */
  .fake { transition: transform 0.35s ease-in-out }
  .hole, .nail { animation: stamp 0.15s 0.35s ease-in backwards }
}

@keyframes stamp {
  from { transform: scale(2.6); opacity: 0 }
}
