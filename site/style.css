@import "stet/look";

@palette { color: #d9a441; gray: warm }

:root {
  --font-sans: "Iowan Old Style", "Palatino Linotype", Palatino, Georgia, "Liberation Serif", serif;
  --font-heading: var(--font-sans);
  --font-size: 1.0625rem;
  /* This is 1rem, except that a small window holds it to 16px. It sizes what would crowd the game out. */
  --unit: min(1rem, max(16px, min(4.4svh, 2.5vw)));
  --wall: #12302e;
  --brass: #d9a441;
  --gold: #ffd772;
  --paper: #f5ebd3;
  --faded: #b9c7b8;
  --ink: #33261a;
  --true-ink: #1c7560;
  --false-ink: #b5301f;
  --true-glow: #a8f5dc;
  --false-glow: #ff8468;
  --hint-glow: #63b8ff;
  font-variant-numeric: lining-nums;
}

body {
  margin: 0;
  /* The look would leave room at the foot for a notice. */
  padding: 0;
  background: #2a160c;
}

/* Stet's own notices and the toasts keep to a band, which app.css places clear of the tools, the trap's
   arrow and the buttons. It scrolls with the page, so they can't slide under it. */
#notices, .toasts {
  --first-share: min(0.45 * var(--band-height), 4em);
  width: min(100% - 16px, 22em);
  max-width: none;
  overflow-y: auto;
  font-size: min(1rem, 4.4vw, 4.4svh);
  line-height: 1.2;
}

#notices {
  position: absolute;
  inset: var(--band-top) 8px auto auto;
  max-height: var(--first-share);
  padding: 0 0.75em;
}

/* The toasts' inline styles give way only to !important. */
.toasts {
  --taken: 0px;
  --toasts-inset: calc(var(--band-top) + var(--taken)) 8px auto auto;
  position: absolute !important;
  max-height: calc(var(--band-height) - var(--taken)) !important;
}

.toasts.after-notice { --taken: var(--first-share) }
#notices p { margin: 0; padding: 0.3em 0 }

/* A toast that slid in would flash a scrollbar. */
.toast {
  width: auto;
  max-width: none;
  margin: 2px 0 0;
  padding: 0.3em 0.75em;
  font-size: inherit;
  line-height: inherit;
  animation: none;
}
