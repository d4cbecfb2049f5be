/* A trace of the ripple stays until the next drop, for a player who was looking elsewhere. */
.ripple { opacity: 0.3; transition: opacity 1s }
.ripple.fresh { opacity: 1 }

.clean, .jagged { fill: none; stroke-width: 2.5; vector-effect: non-scaling-stroke }
.clean { stroke: var(--true-glow) }
.jagged { stroke: var(--false-glow) }

@media (prefers-reduced-motion: no-preference) {
  .ring { animation: spread 1.2s cubic-bezier(0.1, 0.7, 0.2, 1) backwards }
}

@keyframes spread {
  from { transform: scale(0) }
}

@media (forced-colors: active) {
  .ripple { opacity: 1 }
}
