button { color: var(--paper); font-size: 1.25rem }
