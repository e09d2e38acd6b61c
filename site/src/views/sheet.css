.sheet {
  width: min(42rem, 100vw - 1rem);
  max-width: none;

  /* On a touch screen, the button to close it reaches 0.8rem into the padding. */
  padding: 1rem clamp(0.8rem, 3vw, 1.5rem) 1.25rem;
  border: 2px solid var(--outline);
  border-radius: 1.25rem;
  background: var(--sheet);
  color: var(--ink);
}

.contents {
  display: grid;
  grid-template-columns: minmax(0, 1fr);
  gap: 0.75rem;
}

.sheet.fitted {
  display: flex;
  flex-direction: column;
  max-height: calc(100dvh - 1rem);
  padding-block: 0.75rem;
}

.fitted .contents {
  grid-template-rows: auto minmax(0, 1fr);
  gap: 0.5rem;
  min-height: 0;
}

header {
  display: flex;
  justify-content: space-between;
  align-items: center;
}

h2 {
  margin: 0;
  font: 700 1.45rem var(--font-heading);
}
