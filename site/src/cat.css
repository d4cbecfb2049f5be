.cat { --fur: #d27a35 }
.shadow { fill: #0005 }
.fur { fill: var(--fur) }
.bib { fill: #f6e2c2 }
.pink { fill: #b5524a }
.eye { fill: #eef7c8 }
.pupil { fill: var(--ink) }

.tail, .stripes, .whiskers, .line { fill: none; stroke-linecap: round }
.tail { stroke: var(--fur); stroke-width: 10 }
.stripes { stroke: #a2531d; stroke-width: 3 }
.whiskers { stroke: #f6e2c2 }
.line { stroke: var(--ink); stroke-width: 2.2 }

.head { transition: transform 0.15s }
.dozing .head { transform: translateY(6px) rotate(5deg); transition-duration: 1s }
.watching .head { transform: translateX(-6px) rotate(-10deg) }
.pleased .head { transform: rotate(10deg) }
.startled .head { transform: translateY(-6px) scale(1.08) }
.startled .tail { stroke-width: 17 }
