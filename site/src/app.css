/* The machine is as large as it can be while the counter's front, with the button, stays in view. */
main {
  --front-height: 9rem;
  --stage-width: clamp(17rem, (100svh - var(--front-height) - 0.5rem) * 600 / 846, 46vw);
  display: grid;
  grid-template:
    ". header stage receipt ." auto
    ". week   stage receipt ." 1fr
    "front front front front front" var(--front-height)
    / 1fr minmax(0, 18rem) var(--stage-width) minmax(0, 18rem) 1fr;
  column-gap: 2.4vw;
  min-height: 100svh;
  overflow-x: clip;
  color: var(--paper);
  background:
    radial-gradient(ellipse 55% 70% at 50% 32%, #ffd77226, transparent 70%, #0004),
    repeating-linear-gradient(90deg, #ffffff07 0 26px, transparent 26px 52px),
    var(--wall);
}

/* The lamps go out when a run is over. */
main { transition: box-shadow 1.5s }
main.closed { box-shadow: inset 0 0 0 100vmax #020810b8 }

.first-screen { display: contents }
header { grid-area: header; padding-top: 2.5svh; z-index: 1 }
h1 { margin: 0; font-size: min(1.7rem, 3.3svh, 2.3vw); font-weight: 400; line-height: 1.05 }
h1 em { display: block; font-size: 1.75em; font-weight: 700; color: var(--gold) }

.stage { grid-area: stage; align-self: end; justify-self: center; width: var(--stage-width) }

.front {
  grid-area: front;
  display: grid;
  grid-template: 1fr auto / minmax(0, 1fr);
  place-items: center;
  padding: 0.25rem var(--unit) calc(1.25 * var(--unit));
  background: linear-gradient(#190c06, #2a160c 1.5rem);
}

.news { margin: 0; font-size: 1.15rem; line-height: 1.25; text-align: center; text-wrap: balance }
.news .range { white-space: nowrap }
.news .true { color: var(--true-glow) }
.news .false { color: var(--false-glow) }
.news .hint { color: var(--hint-glow) }

.tools { grid-area: 3 / receipt; display: flex; place-self: end; margin-bottom: 1.75rem }
.week { grid-area: week; max-width: 15rem; margin: 2svh 0 0 -0.9rem; z-index: 1 }
.till { grid-area: receipt; align-self: start; z-index: 1 }

@media (max-width: 56rem) {
  main {
    --front-height: 9.5rem;
    /* Any lower, and the arrow would come up into the notices' band (style.css). */
    --least-height: max(248px, 44svh);
    --stage-width: min(100vw - 8px, max(var(--least-height), 100svh - var(--front-height) - 3.5 * var(--unit)) * 600 / 846);
    grid-template: "first-screen" "receipt" "week" 1fr / minmax(0, 1fr);
  }

  /* If long news needs more than the front's usual height, the machine gives way, and not the button. */
  .first-screen {
    --stage-height: calc(var(--stage-width) * 846 / 600);
    grid-area: first-screen;
    display: grid;
    grid-template:
      "header" calc(3 * var(--unit))
      "stage" minmax(min(var(--least-height), var(--stage-height)), 1fr)
      "front" max-content
      / minmax(0, 1fr);
    min-height: calc(3 * var(--unit) + var(--stage-height) + var(--front-height));
  }

  .stage { height: 100%; contain: size }
  .front { min-height: var(--front-height) }
  header { display: flex; align-items: center; padding: 0 calc(11.25 * var(--unit)) 0 calc(0.75 * var(--unit)) }
  h1 { font-size: calc(1.05 * var(--unit)) }
  h1 em { display: inline; font-size: 1em }
  .tools { grid-area: header; align-self: center; margin: 0 calc(0.25 * var(--unit)); z-index: 1 }
  .news { font-size: 1rem }
  .till, .week { justify-self: center; width: min(100% - 2rem, 22rem) }
  .week { max-width: none; margin: 1.5rem 0 }
}

/* A phone on its side has the button beside the machine, which has to leave room for it. */
@media (orientation: landscape) and (min-width: 480px) and (max-height: 32rem) {
  main {
    --stage-width: min(100svh * 600 / 846, 100vw - 20 * var(--unit));
    grid-template:
      ". stage header ." calc(3 * var(--unit))
      ". stage front ." calc(100svh - 3 * var(--unit))
      ". receipt week ." auto
      / 1fr var(--stage-width) minmax(0, 26rem) 1fr;
    column-gap: 8px;
  }

  .first-screen { display: contents }
  .stage { height: auto; contain: none }
  header { display: flex; align-items: center; padding: 0 calc(11.25 * var(--unit)) 0 0 }
  h1 { font-size: calc(1.05 * var(--unit)) }
  h1 em { display: inline; font-size: 1em }
  .tools { grid-area: header; align-self: center; margin: 0; z-index: 1 }
  
  /* The room below the button gives way to long news. */
  .front { grid-template-rows: 1fr auto minmax(0, 22svh); min-height: 0; padding-bottom: 0; background: none; z-index: 1 }
  .week { margin-left: 0 }

  /* The accounts need more room than there is under the machine. */
  .closed .till { grid-area: 3 / 2 / auto / span 2 }
  .closed .week { grid-area: 4 / 2 / auto / span 2; margin-left: auto; margin-right: auto }
}
