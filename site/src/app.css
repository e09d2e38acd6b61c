.page {
  --gutter: 1.5rem;

  max-width: 80rem;
  margin: 0 auto;
  padding: 1rem var(--gutter) 1.5rem;
}

.masthead {
  display: flex;
  align-items: center;
  gap: 1rem;
  margin-bottom: 1rem;
}

.siblings { display: flex }

.siblings :global(.face) {
  width: 3.4rem;
  margin-right: -0.5rem;
  outline: 3px solid var(--paper);
}

.siblings :global(.face:first-child) { rotate: -8deg }
.siblings :global(.face:last-child) { rotate: 8deg }

hgroup { flex: 1; margin-left: 0.5rem }

h1 {
  margin: 0;
  font-size: 1.7rem;
  line-height: 1.15;
}

hgroup p {
  max-width: 38rem;
  margin: 0.15rem 0 0;
  color: var(--faint-ink);
  font-size: 0.92rem;
  line-height: 1.35;
}

main {
  display: grid;
  grid-template-columns: minmax(0, 1fr) clamp(22rem, 36%, 28rem);
  grid-template-rows: auto 1fr;
  gap: 1.25rem;
  align-items: start;
}

nav {
  display: flex;
  gap: 0.5rem;
}

nav button {
  border: 2px solid var(--line);
  background: var(--sheet);
  font-weight: 700;
}

nav button:hover { border-color: var(--faint-ink) }

@media (max-width: 64rem) {
  .siblings :global(.face) { width: 2.6rem }
}

@media (max-width: 46rem) {
  .page { --gutter: 0.6rem; padding-top: 0.6rem }
  .masthead { flex-wrap: wrap; gap: 0.3rem 0.5rem; margin-bottom: 0.6rem }
  .siblings { display: none }
  hgroup { display: contents }
  h1 { flex: 1; font-size: 1.25rem }
  hgroup p { order: 1; width: 100%; font-size: 0.85rem }
  main { grid-template-columns: minmax(0, 1fr); gap: 0.4rem }
}
