button {
  display: flex;
  align-items: center;
  justify-content: center;
  gap: 0.6em;
  width: min(100%, 24rem);
  height: var(--button-height);
  border-radius: 2rem;
  color: var(--ink);
  background: linear-gradient(#ffe29a, var(--brass));
  box-shadow: 0 6px 0 #7d5315, 0 10px 14px #0009;
  font-size: calc(1.25 * var(--unit));
  font-weight: 700;
  cursor: pointer;
  touch-action: none;
  user-select: none;
  -webkit-user-select: none;
  -webkit-tap-highlight-color: transparent;
  transition: translate 0.05s, box-shadow 0.05s;
}

button.held {
  translate: 0 5px;
  box-shadow: 0 1px 0 #7d5315, 0 0 28px #ffd77266;
}

kbd {
  padding: 0.1rem 0.5rem;
  border: 1px solid #33261a88;
  border-radius: 0.3rem;
  color: inherit;
  background: none;
  font-size: 0.6em;
  pointer-events: none;
}

@media (hover: none) {
  kbd { display: none }
}
