.notebook {
  grid-row: span 2;
  position: sticky;
  top: 0.75rem;
  padding: 0.75rem 0.875rem 0.1rem;
  border: 2px solid var(--outline);
  border-radius: 1rem;
  background: var(--sheet);
  box-shadow: 0 4px 0 var(--outline);
}

/* If the window is too short for the notebook, its controls stay in sight over the grid. The two
   margins cancel out, and only stop the controls from rising over the grid's first rows. */
.rankings { display: flow-root; margin-bottom: -9rem }

.dock {
  position: sticky;
  bottom: 0;
  display: flex;
  flex-direction: column;
  gap: 0.5rem;
  margin: 9.2rem -0.25rem 0;
  border-radius: 0 0 0.7rem 0.7rem;
  padding: 0.4rem 0.25rem 0.5rem;
  background: var(--sheet);
}

[role="status"]:empty { margin-top: -0.5rem }

.problem {
  margin: 0;
  color: var(--wrong);
  font-size: 0.9rem;
  text-align: center;
}

.tools {
  display: flex;
  flex-wrap: wrap;
  align-items: center;
  padding-top: 0.5rem;
  border-top: 2px dotted var(--line);
}

.tools .ghost:not(.icon) { padding-inline: 0.55rem }

.ask {
  margin-left: auto;
  background: color-mix(in srgb, var(--marker) 35%, transparent);
  font-weight: 700;
}

@media (max-width: 46rem) {
  .notebook {
    position: static;
    grid-row: auto;
    margin-bottom: 1rem;
    padding: 0.5rem 0.5rem 0.1rem;
  }
}
