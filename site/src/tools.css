button {
  width: var(--tool-size);
  height: var(--tool-size);
  min-width: 0;
  min-height: 0;
  border-radius: 50%;
  color: var(--paper);
  font-size: calc(1.35 * var(--unit));
}

button[aria-pressed="true"] { color: var(--gold); background: #ffd77226 }

@media (forced-colors: active) {
  button[aria-pressed="true"] { forced-color-adjust: none; outline-color: CanvasText; color: Canvas; background: CanvasText }
}
