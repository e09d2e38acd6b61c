h3 {
  display: flex;
  align-items: baseline;
  gap: 0.5rem;
  margin: 0 0 0.35rem;
  font-size: 1.05rem;
}

h3 small {
  color: var(--faint-ink);
  font-size: 0.85rem;
  font-weight: 400;
}

ol {
  display: grid;
  grid-template-columns: repeat(12, minmax(0, 1fr));
  gap: 0.3rem;
  margin: 0;
  padding: 0;
  list-style: none;
}

li { margin: 0 }

a {
  position: relative;
  display: grid;
  place-items: center;
  height: 2.4rem;
  border: 2px solid var(--line);
  border-radius: 0.6rem;
  color: var(--ink);
  font-weight: 700;
  text-decoration: none;
}

a:hover { border-color: var(--faint-ink) }
a[data-standing="started"] { background: linear-gradient(transparent 50%, var(--line) 0) }
a[data-standing="solved"], a[data-standing="starred"] { border-color: var(--right); background: var(--right); color: var(--sheet) }
a[aria-current] { border-color: var(--ink); box-shadow: 0 0 0 1px var(--ink) }

a :global(svg) {
  position: absolute;
  top: -0.45rem;
  right: -0.4rem;
  width: 1.15rem;
  height: 1.15rem;
  color: var(--outline);
  fill: var(--marker);
}

.legend {
  margin: 0;
  color: var(--faint-ink);
  font-size: 0.85rem;
}

@media (max-width: 36rem) {
  ol { grid-template-columns: repeat(8, minmax(0, 1fr)) }
}
