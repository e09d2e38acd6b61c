.notebook {
  grid-row: span 2;
  position: sticky;
  top: 0.75rem;
  display: flex;
  flex-direction: column;
  max-height: calc(100dvh - 1.25rem);
  padding: 0.75rem 0.875rem 0.1rem;
  border: 2px solid var(--outline);
  border-radius: 1rem;
  background: var(--sheet);
  box-shadow: 0 4px 0 var(--outline);
}

/* The notebook stays put as the page scrolls, so in a short window its rows scroll by themselves.
   The padding leaves room for the ring round a cell. */
.rankings {
  min-height: 5rem;
  margin: -0.25rem -0.4rem -9.25rem;
  padding: 0.25rem 0.4rem;
  overflow-y: auto;
}

/* While the notebook runs off the window, its controls stay in sight over the grid. This margin and
   the grid's cancel out, and only stop the controls from rising over the grid's first rows. */
.dock {
  position: sticky;
  bottom: 0;
  display: flex;
  flex-direction: column;
  gap: 0.5rem;
  margin: 9.2rem -0.25rem 0;
  border-radius: 0 0 0.7rem 0.7rem;
  padding: 0.4rem 0.25rem 0.5rem;
  background: var(--sheet);
}

[role="status"]:empty { margin-top: -0.5rem }

.problem {
  margin: 0;
  color: var(--wrong);
  font-size: 0.9rem;
  text-align: center;
}

.tools {
  display: flex;
  flex-wrap: wrap;
  align-items: center;
  padding-top: 0.5rem;
  border-top: 2px dotted var(--line);
}

.tools .ghost:not(.icon) { padding-inline: 0.55rem }

.ask {
  margin-left: auto;
  background: color-mix(in srgb, var(--marker) 35%, transparent);
  font-weight: 700;
}

@media (max-width: 46rem) {
  .notebook {
    position: static;
    max-height: none;
    grid-row: auto;
    margin-bottom: 1rem;
    padding: 0.5rem 0.5rem 0.1rem;
  }

  .rankings { overflow: visible }
}
