:global(dialog):has(.comparer) { width: min(28rem, 100vw - 1rem) }

/* The evidence has to stay readable, so the dialog lies over the notebook, or below the clues. */
:global(dialog):has(.comparer)::backdrop { background: rgb(0 0 0 / 12%); backdrop-filter: none }

@media (width > 46rem) {
  :global(dialog):has(.comparer) {
    width: clamp(22rem, 36%, 28rem);
    margin-right: max(1.5rem, 50% - 38.5rem);
  }
}

@media (max-width: 46rem) {
  :global(dialog):has(.comparer) { margin-bottom: 0.5rem }
}

form { display: grid; gap: 0.75rem }

fieldset {
  display: flex;
  flex-flow: row nowrap;
  gap: 0.25rem;
  min-width: 0;
  margin: 0;
  padding: 0;
  border: 0;
}

legend {
  margin-bottom: 0.35rem;
  padding: 0;
  font-size: 1rem;
  font-weight: 400;
}

legend b { color: var(--child-ink) }
legend small { color: var(--faint-ink) }

label {
  position: relative;
  display: grid;
  flex: 0 1 4.25rem;
  grid-template-columns: minmax(0, 1fr);
  justify-items: center;
  gap: 0.2rem;
  min-width: 0;
  margin: 0;
  padding: 0.2rem 0.15rem 0.3rem;
  border: 2px solid var(--line);
  border-radius: 0.7rem;
  background: var(--tile);
  cursor: pointer;
}

label :global(.toy) { width: 100% }
label:hover, label:has(:checked) { background: var(--child-wash) }
label:has(:checked) { border-color: var(--child-ink) }
label:has(:disabled) { opacity: 0.35; pointer-events: none }

input { margin: 0 }

form button { justify-self: end }
