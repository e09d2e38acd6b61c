.turns {
  display: flex;
  justify-content: center;
  margin: 0;
  padding: 0;
  list-style: none;
}

.turns li {
  position: relative;
  display: grid;
  flex: 0 1 3.5rem;
  justify-items: center;
  gap: 0.2rem;
}

.turns li + li::before {
  content: "";
  position: absolute;
  top: 0.8rem;
  left: -0.25rem;
  width: 0.36rem;
  height: 0.36rem;
  border: solid var(--faint-ink);
  border-width: 2px 2px 0 0;
  rotate: 45deg;
}

.turns :global(.face) { width: 2rem }

.slot {
  display: grid;
  place-items: center;
  width: 2.15rem;
  height: 2.15rem;
  border: 1.5px dashed var(--line);
  border-radius: 0.55rem;
}

.stop, .taken { border-color: color-mix(in oklab, var(--child-ink) 55%, transparent) }

.stop {
  color: var(--child-ink);
  font: 700 1.1rem var(--font-heading);
}

.taken { background: var(--child-wash) }

.taken :global(.toy) {
  width: 88%;
  animation: drop-in 0.22s ease-out;
}

.stray {
  position: relative;
  border: 2px solid var(--wrong);
}

.stray::after {
  content: "";
  position: absolute;
  inset: 0;
  background: var(--slash);
}
