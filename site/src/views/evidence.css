.evidence {
  display: grid;
  grid-template-columns: repeat(2, minmax(0, 1fr));
  gap: 0.875rem;
  align-content: start;
}

.clue {
  position: relative;
  display: flex;
  flex-direction: column;
  gap: 0.5rem;
  padding: 0.625rem 0.875rem 0.75rem;
  border: 2px solid var(--line);
  border-radius: 1rem;
  background: var(--sheet);
}

.clue header {
  display: flex;
  align-items: center;
  gap: 0.5rem;
  min-height: 2rem;
}

h2 {
  margin: 0 auto 0 0;
  font-size: 1.1rem;
  line-height: 1.1;
}

h2 small {
  margin-left: 0.25rem;
  color: var(--faint-ink);
  font: 400 0.85rem var(--font-sans);
  white-space: nowrap;
}

ul {
  margin: 0;
  padding: 0;
  list-style: none;
}

.piles {
  display: grid;
  grid-template-columns: repeat(3, minmax(0, 1fr));
  gap: 0.625rem;
  margin-top: auto;
}

.heap {
  display: flex;
  justify-content: center;
  align-items: end;
  height: 2.75rem;
  margin-bottom: -0.3rem;
}

.heap :global(.toy) {
  flex: 0 1 2.75rem;
  min-width: 0;
}

.heap :global(.toy:nth-child(odd)) { rotate: -5deg }
.heap :global(.toy:nth-child(even)) { rotate: 6deg }

.crate {
  position: relative;
  border: 2px solid var(--outline);
  border-radius: 0.25rem 0.25rem 0.7rem 0.7rem;
  background: var(--child);
  color: white;
  font-size: 0.85rem;
  font-weight: 700;
  line-height: 1.35rem;
  text-align: center;
}

/* Unless half a row is left over for them, the remarks go on top, where they can't be missed. */
.remarks:nth-child(odd) {
  grid-column: 1 / -1;
  order: -1;
}

.remarks ul {
  display: grid;
  grid-template-columns: repeat(auto-fill, minmax(min(19rem, 100%), 1fr));
  gap: 0.4rem 1.25rem;
}

.speech {
  position: relative;
  display: flex;
  align-items: center;
  gap: 0.4rem;
}

.speech :global(.face) { width: 2.25rem }

.speech p {
  margin: 0;
  padding: 0.25rem 0.7rem;
  border-radius: 1rem 1rem 1rem 0.2rem;
  background: var(--child-wash);
  font-size: 0.92rem;
}

.speech b { color: var(--child-ink) }

.named {
  font-weight: 700;
  white-space: nowrap;
}

.named :global(.toy) {
  display: inline-block;
  width: 1.5rem;
  margin-right: 0.15rem;
  vertical-align: middle;
}

.clue[data-verdict="clashes"] { border-color: var(--wrong) }
.speech[data-verdict="clashes"] p { box-shadow: 0 0 0 2px var(--wrong) }

.clue.hinted { border-color: var(--marker) }
.clue.hinted, .speech.hinted p { box-shadow: 0 0 0 3px var(--marker) }

.verdict {
  display: grid;
  flex: none;
  place-items: center;
  width: 1.4rem;
  height: 1.4rem;
  border-radius: 50%;
  color: var(--sheet);
  font-size: 0.85rem;
  animation: drop-in 0.25s ease-out;
}

.verdict :global(svg) { stroke-width: 3.5 }
.verdict.agrees { background: var(--right) }
.verdict.clashes { background: var(--wrong) }

/* On a remark, the verdict is pinned to the speaker, so that the words don't move when it comes. */
.speech .verdict {
  position: absolute;
  top: 50%;
  left: -0.45rem;
  scale: 0.85;
}

.replay {
  flex: none;
  border-radius: 2rem;
}

.points { font-weight: 400 }
