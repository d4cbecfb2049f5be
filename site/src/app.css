/* The page has three layouts: wide, upright, and sideways for a phone on its side. A window gets just
   one, and only this file knows which. Other sheets follow through the variables that are set here. */

/* Notices are drawn outside <main>, in a band that begins below the tools (style.css). The band has
   to end above the trap's arrow, whose top is never less than 54% of the way down the machine. Upright:
   - The machine is at least 248px and 44svh high, so the arrow is 134px and 23.7svh below the header.
   - If the window is too narrow for that, the machine is as wide as it, and the arrow is 74vw below.
   The band is a little shorter than each of those. test/notices.mjs checks that it's enough. */
:global(:root) {
  --header-height: calc(3 * var(--unit));
  --least-stage-height: max(248px, 44svh);
  --band-top: calc(var(--header-height) + 0.25 * var(--unit));
  --band-height: max(128px, min(23svh, 70vw));
}

/* app.stet sets --machine-width, --machine-height and --tool-count, from the code that draws them. */
main {
  --button-height: calc(3.5 * var(--unit));
  --tool-size: calc(2.75 * var(--unit));
  --tools-gap: calc(0.25 * var(--unit));
  display: grid;
  min-height: 100svh;
  overflow-x: clip;
  color: var(--paper);
  background:
    radial-gradient(ellipse 55% 70% at 50% 32%, #ffd77226, transparent 70%, #0004),
    repeating-linear-gradient(90deg, #ffffff07 0 26px, transparent 26px 52px),
    var(--wall);
}

/* The lamps go out when a run is over. */
main { transition: box-shadow 1.5s }
main.closed { box-shadow: inset 0 0 0 100vmax #020810b8 }

.first-screen { display: contents }

/* The title shares a bar with the tools, unless the wide layout gives each a place of its own. */
header {
  grid-area: header;
  display: flex;
  align-items: center;
  padding-right: calc(var(--tool-count) * var(--tool-size) + var(--tools-gap));
  z-index: 1;
}

h1 { margin: 0; font-size: calc(1.05 * var(--unit)); font-weight: 400; line-height: 1.05 }
h1 em { font-weight: 700; color: var(--gold) }
.tools { grid-area: header; display: flex; place-self: center end; z-index: 1 }

.stage { grid-area: stage; align-self: end; justify-self: center; width: var(--stage-width) }

.front {
  grid-area: front;
  display: grid;
  grid-template: 1fr auto / minmax(0, 1fr);
  place-items: center;
  padding: 0.25rem var(--unit) 0;
}

.news { margin: 0; font-size: 1.15rem; line-height: 1.25; text-align: center; text-wrap: balance }
.news .range { white-space: nowrap }
.news .true { color: var(--true-glow) }
.news .false { color: var(--false-glow) }
.news .hint { color: var(--hint-glow) }

.week { grid-area: week; max-width: 15rem; margin: 2svh 0 0; z-index: 1 }
.till { grid-area: receipt; align-self: start; z-index: 1 }

/* A narrow window has these sizes, whether it's upright or sideways. */
@media (width <= 56rem) {
  .news { font-size: 1rem }
  .till, .week { justify-self: center; width: min(100% - 2rem, 22rem) }
  .week { max-width: none; margin: 1.5rem 0 }
}

/* Sideways: the button is beside the machine, which has to leave room for it. */
@media (orientation: landscape) and (width >= 480px) and (height <= 32rem) {
  /* Here the machine can fill the window's height, so the arrow is at least 54svh from the top. */
  :global(:root) { --band-height: calc(53svh - var(--band-top)) }

  main {
    --stage-width: min(100svh * var(--machine-width) / var(--machine-height), 100vw - 20 * var(--unit));
    grid-template:
      ". stage header ." var(--header-height)
      ". stage front ." calc(100svh - var(--header-height))
      ". receipt week ." auto
      / 1fr var(--stage-width) minmax(0, 26rem) 1fr;
    column-gap: 8px;
  }

  /* The room below the button gives way to long news. */
  .front { grid-template-rows: 1fr auto minmax(0, 22svh); min-height: 0; z-index: 1 }

  /* The accounts need more room than there is under the machine. */
  .closed .till { grid-area: 3 / 2 / auto / span 2 }
  .closed .week { grid-area: 4 / 2 / auto / span 2; margin-left: auto; margin-right: auto }
}

/* In any other window, the machine is as large as it can be while the counter's front, with the
   button, stays in view below it. This condition has to be the opposite of the one above. */
@media not ((orientation: landscape) and (width >= 480px) and (height <= 32rem)) {
  main { --room-above-front: calc(100svh - var(--front-height)) }
  .front { padding-bottom: calc(1.25 * var(--unit)); background: linear-gradient(#190c06, #2a160c 1.5rem) }

  /* Upright: the till roll and the list of days are below the first screen. */
  @media (width <= 56rem) {
    main {
      --front-height: 9.5rem;
      --stage-room: max(var(--least-stage-height), var(--room-above-front) - var(--header-height) - 0.5 * var(--unit));
      --stage-width: min(100vw - 8px, var(--stage-room) * var(--machine-width) / var(--machine-height));
      --stage-height: calc(var(--stage-width) * var(--machine-height) / var(--machine-width));
      grid-template: "first-screen" "receipt" "week" 1fr / minmax(0, 1fr);
    }

    /* If long news needs more than the front's usual height, the machine gives way, and not the button. */
    .first-screen {
      grid-area: first-screen;
      display: grid;
      grid-template:
        "header" var(--header-height)
        "stage" minmax(min(var(--least-stage-height), var(--stage-height)), 1fr)
        "front" max-content
        / minmax(0, 1fr);
      min-height: calc(var(--header-height) + var(--stage-height) + var(--front-height));
    }

    header { padding-left: calc(0.75 * var(--unit)) }
    .tools { margin: 0 var(--tools-gap) }
    .stage { height: 100%; contain: size }
    .front { min-height: var(--front-height) }
  }

  /* Wide: the list of days and the till roll are on either side of the machine. */
  @media (width > 56rem) {
    main {
      --front-height: 9rem;
      --stage-width: clamp(17rem, (var(--room-above-front) - 0.5rem) * var(--machine-width) / var(--machine-height), 46vw);
      /* A longer table would push the button out of view. This leaves 12.25rem for the rest of the accounts. */
      --most-takings-height: calc(var(--room-above-front) - 12.25rem);
      grid-template:
        ". header stage receipt ." auto
        ". week   stage receipt ." 1fr
        "front front front front front" var(--front-height)
        / 1fr minmax(0, 18rem) var(--stage-width) minmax(0, 18rem) 1fr;
      column-gap: 2.4vw;
    }

    header { display: block; padding: 2.5svh 0 0 }
    h1 { font-size: min(1.7rem, 3.3svh, 2.3vw) }
    h1 em { display: block; font-size: 1.75em }
    .tools { grid-area: 3 / receipt; align-self: end; margin-bottom: 1.75rem; z-index: auto }
    .week { margin-left: -0.9rem }
  }
}
