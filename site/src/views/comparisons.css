button {
  position: relative;
  display: flex;
  justify-content: center;
  align-items: center;
  gap: 0;
  width: 100%;
  height: 1.75rem;
  min-height: 0;
  padding: 0;
  border-radius: 0.5rem;
  color: var(--child-ink);
  font-size: 0.8rem;
  font-weight: 700;
}

.compare { gap: 0.15rem; border: 2px dashed color-mix(in oklab, var(--child) 35%, transparent) }
.compare:enabled:hover { background: var(--child-wash) }

ul {
  display: grid;
  grid-template-columns: repeat(auto-fill, minmax(3.5rem, 1fr));
  gap: 0.2rem;
  margin: 0.25rem 0 0;
  padding: 0;
  outline: 0;
  list-style: none;
}

ul:empty { margin: 0 }

li { position: relative }
li, .compare { scroll-margin: 0.3rem }

li button {
  border: 1px solid color-mix(in oklab, var(--child) 55%, transparent);
  background: var(--child-wash);
  opacity: 1;
}

li button > :global(svg:not(.toy)) { flex: none; margin-inline: -0.1rem; stroke-width: 4 }

li.hinted button { box-shadow: 0 0 0 3px var(--marker) }

/* The toy that's liked more comes first, and is the larger. */
.better { flex: none; width: 1.45rem }
.worse { flex: none; width: 1.1rem }

.rub {
  position: absolute;
  top: 0.05rem;
  right: 0.05rem;
  display: flex;
  border-radius: 50%;
  color: var(--faint-ink);
  font-size: 0.5rem;
}

.rub :global(svg) { stroke-width: 3.5 }

li button:enabled { padding-right: 0.3rem }
li button:enabled:hover { border-color: var(--child-ink) }
li button:hover .rub { scale: 1.5; background: var(--wrong); color: var(--sheet) }

/* Like the cells, these scroll with the page on a phone, and have to clear the tray. */
@media (max-width: 46rem) {
  li, .compare { scroll-margin-bottom: var(--dock-room) }
}
