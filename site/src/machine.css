.machine {
  display: block;
  width: 100%;
  max-height: 100%;
  overflow: visible;
  user-select: none;
  -webkit-user-select: none;
}

.arrow { fill: var(--paper); stroke: var(--ink); stroke-width: 2; stroke-linejoin: round }
.beam { fill: var(--gold); opacity: 0; transition: opacity 0.15s }
.open .beam { opacity: 0.14 }
.hinge { fill: url(#brass); stroke: #5e3d0e }
.door { fill: none; stroke: #c9502f; stroke-width: 12; transition: rotate 0.07s }
.door.left { transform-origin: 260px 551px }
.door.right { transform-origin: 340px 551px }
.open .door.left { rotate: 140deg }
.open .door.right { rotate: -140deg }

.pan { fill: none; stroke: #c8963a; stroke-width: 6; stroke-linecap: round; stroke-linejoin: round }
.floor { transition: scale 0.1s }
.floor.left { transform-origin: 160px 629px }
.floor.right { transform-origin: 440px 629px }
.tipped .floor { scale: 0.02 1 }

.tally { fill: var(--faded); font-size: 21px; text-anchor: middle }
.figure { fill: var(--paper); font-size: 46px; font-weight: 700 }

.lamp { fill: none }
.running-out .lamp { fill: var(--false-ink); stroke: var(--false-glow); stroke-width: 3 }
.stock .tally { font-size: 20px }
.running-out :is(.tally, .figure) { fill: #fff }

.plate rect { fill: #2a160c; stroke: url(#brass); stroke-width: 3 }
.plate text { fill: var(--gold); font-size: 29px; font-weight: 700; text-anchor: middle }
.unsaved { fill: var(--false-glow) }

@media (prefers-reduced-motion: no-preference) {
  .running-out .lamp { animation: throb 0.9s ease-in-out infinite alternate }
}

@keyframes throb {
  to { opacity: 0.55 }
}

/* A contrast theme takes the wall away, and leaves a drawing's own colors as they are. */
@media (forced-colors: active) {
  .tally, .figure { fill: CanvasText }
  .running-out .lamp { animation: none }
}
