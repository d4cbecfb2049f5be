button { width: 2.75rem; height: 2.75rem; border-radius: 50%; color: var(--paper); font-size: 1.35rem }
button[aria-pressed="true"] { color: var(--gold); background: #ffd77226 }

@media (forced-colors: active) {
  button[aria-pressed="true"] { forced-color-adjust: none; outline-color: CanvasText; color: Canvas; background: CanvasText }
}
