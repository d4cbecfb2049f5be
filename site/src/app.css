/* The machine is as large as it can be while the counter's front, with the button, stays in view. */
main {
  --front-height: 9rem;
  --stage-width: clamp(17rem, (100svh - var(--front-height) - 0.5rem) * 600 / 846, 46vw);
  display: grid;
  grid-template:
    ". header stage receipt ." auto
    ". week   stage receipt ." 1fr
    "front front front front front" var(--front-height)
    / 1fr minmax(0, 18rem) var(--stage-width) minmax(0, 18rem) 1fr;
  column-gap: 2.4vw;
  min-height: 100svh;
  overflow-x: clip;
  color: var(--paper);
  background:
    radial-gradient(ellipse 55% 70% at 50% 32%, #ffd77226, transparent 70%, #0004),
    repeating-linear-gradient(90deg, #ffffff07 0 26px, transparent 26px 52px),
    var(--wall);
}

/* The lamps go out when a run is over. */
main { transition: box-shadow 1.5s }
main.closed { box-shadow: inset 0 0 0 100vmax #020810b8 }

header { grid-area: header; padding-top: 2.5svh; z-index: 1 }
h1 { margin: 0; font-size: min(1.7rem, 3.3svh, 2.3vw); font-weight: 400; line-height: 1.05 }
h1 em { display: block; font-size: 1.75em; font-weight: 700; color: var(--gold) }

.stage { grid-area: stage; align-self: end; justify-self: center; width: var(--stage-width) }

.front {
  grid-area: front;
  display: grid;
  grid-template: 1fr auto / minmax(0, 1fr);
  place-items: center;
  padding: 0.25rem 1rem 1.25rem;
  background: linear-gradient(#190c06, #2a160c 1.5rem);
}

.news { margin: 0; font-size: 1.15rem; line-height: 1.25; text-align: center; text-wrap: balance }
.news .range { white-space: nowrap }
.news .true { color: var(--true-glow) }
.news .false { color: var(--false-glow) }
.news .hint { color: var(--hint-glow) }

.tools { grid-area: 3 / receipt; display: flex; place-self: end; margin-bottom: 1.75rem }
.week { grid-area: week; max-width: 15rem; margin: 2svh 0 0 -0.9rem; z-index: 1 }
.till { grid-area: receipt; align-self: start; z-index: 1 }

@media (max-width: 56rem) {
  main {
    --front-height: 9.5rem;
    --stage-width: min(100vw - 0.5rem, max(11rem, (100svh - var(--front-height) - 3.5rem) * 600 / 846));
    grid-template: "header" "stage" "front" minmax(var(--front-height), auto) "receipt" "week" 1fr / minmax(0, 1fr);
  }

  header { display: flex; align-items: center; min-height: 3rem; padding: 0 11.25rem 0 0.75rem }
  h1 { font-size: 1.05rem }
  h1 em { display: inline; font-size: 1em }
  .tools { grid-area: header; align-self: center; margin: 0 0.25rem; z-index: 1 }
  .news { font-size: 1rem }
  .till, .week { justify-self: center; width: min(100% - 2rem, 22rem) }
  .week { max-width: none; margin: 1.5rem 0 }
}

/* A phone on its side has the button beside the machine, which has to leave room for it. */
@media (orientation: landscape) and (min-width: 30rem) and (max-height: 32rem) {
  main {
    --stage-width: min(100svh * 600 / 846, 100vw - 20rem);
    grid-template:
      ". stage header ." 3rem
      ". stage front ." calc(100svh - 3rem)
      ". receipt week ." auto
      / 1fr var(--stage-width) minmax(0, 26rem) 1fr;
    column-gap: 0.5rem;
  }

  header { display: flex; align-items: center; padding: 0 11.25rem 0 0 }
  h1 { font-size: 1.05rem }
  h1 em { display: inline; font-size: 1em }
  .tools { grid-area: header; align-self: center; margin: 0; z-index: 1 }
  .front { padding-bottom: 22svh; background: none; z-index: 1 }
  .week { margin-left: 0 }

  /* The accounts need more room than there is under the machine. */
  .closed .till { grid-area: 3 / 2 / auto / span 2 }
  .closed .week { grid-area: 4 / 2 / auto / span 2; margin-left: auto; margin-right: auto }
}
