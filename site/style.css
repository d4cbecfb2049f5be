@import "stet/look";

@palette { color: #d9a441; gray: warm }

:root {
  --font-sans: "Iowan Old Style", "Palatino Linotype", Palatino, Georgia, "Liberation Serif", serif;
  --font-heading: var(--font-sans);
  --font-size: 1.0625rem;
  --wall: #12302e;
  --brass: #d9a441;
  --gold: #ffd772;
  --paper: #f5ebd3;
  --faded: #b9c7b8;
  --ink: #33261a;
  --true-ink: #1c7560;
  --false-ink: #b5301f;
  --true-glow: #a8f5dc;
  --false-glow: #ff8468;
  --hint-glow: #63b8ff;
  font-variant-numeric: lining-nums;
}

body {
  margin: 0;
  background: #2a160c;
}

/* At the bottom, a notice would cover the trap's button. */
.toasts { --toasts-inset: 3.25rem 1rem auto auto }
