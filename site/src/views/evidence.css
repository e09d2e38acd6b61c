.evidence {
  display: grid;
  grid-template-columns: repeat(2, minmax(0, 1fr));
  gap: 0.875rem;
  align-content: start;
}

.days { display: contents }

.clue {
  position: relative;
  display: flex;
  flex-direction: column;
  gap: 0.5rem;
  padding: 0.625rem 0.875rem 0.75rem;
  border: 2px solid var(--line);
  border-radius: 1rem;
  background: var(--sheet);
  scroll-margin-block: 0.75rem;
}

.clue header {
  display: flex;
  align-items: center;
  gap: 0.5rem;
  min-height: 2rem;
}

h2 {
  margin: 0 auto 0 0;
  font-size: 1.1rem;
  line-height: 1.1;
  word-spacing: 0.2rem;
}

h2 small {
  display: inline-block;
  color: var(--faint-ink);
  font: 400 0.85rem var(--font-sans);
  word-spacing: normal;
}

ul {
  margin: 0;
  padding: 0;
  list-style: none;
}

.piles {
  display: grid;
  grid-template-columns: repeat(3, minmax(0, 1fr));
  gap: 0.625rem;
  margin-top: auto;
}

.heap {
  display: flex;
  justify-content: center;
  align-items: end;
  height: 2.75rem;
  margin-bottom: -0.3rem;
}

.heap :global(.toy) {
  flex: 0 1 2.75rem;
  min-width: 0;
  transition: opacity 0.2s 0.15s;
}

.dimmed { opacity: 0.25 }

.heap :global(.toy:nth-child(odd)) { rotate: -5deg }
.heap :global(.toy:nth-child(even)) { rotate: 6deg }

.crate {
  position: relative;
  border: 2px solid var(--outline);
  border-radius: 0.25rem 0.25rem 0.7rem 0.7rem;
  background: var(--child);
  color: white;
  font-size: 0.85rem;
  font-weight: 700;
  line-height: 1.35rem;
  text-align: center;
}

/* Unless half a row is left over for them, the remarks go on top, where they can't be missed. */
.whole-row {
  grid-column: 1 / -1;
  order: -1;
}

.remarks ul {
  display: grid;
  grid-template-columns: repeat(auto-fill, minmax(min(18rem, 100%), 1fr));
  gap: 0.3rem 1rem;
}

.speech {
  position: relative;
  display: flex;
  align-items: center;
  gap: 0.4rem;
  scroll-margin-block: 0.75rem;
}

.speech :global(.face) { width: 2.25rem }

.speech p {
  margin: 0;
  padding: 0.25rem 0.7rem;
  border-radius: 1rem 1rem 1rem 0.2rem;
  background: var(--child-wash);
  font-size: 0.9rem;
}

.named {
  font-weight: 700;
  white-space: nowrap;
}

.named :global(.toy) {
  display: inline-block;
  width: 1.5rem;
  margin-right: 0.15rem;
  vertical-align: middle;
}

.clue[data-verdict="clashes"] { border-color: var(--wrong) }
.speech[data-verdict="clashes"] p { box-shadow: 0 0 0 2px var(--wrong) }

.clue.hinted { border-color: var(--marker) }
.clue.hinted, .speech.hinted p { box-shadow: 0 0 0 3px var(--marker) }

.verdict {
  display: grid;
  flex: none;
  place-items: center;
  width: 1.4rem;
  height: 1.4rem;
  border-radius: 50%;
  color: var(--sheet);
  font-size: 0.85rem;
  animation: drop-in 0.25s ease-out;
}

.verdict :global(svg) { stroke-width: 3.5 }
.verdict.agrees { background: var(--right) }
.verdict.clashes { background: var(--wrong) }

/* On a remark, the verdict is pinned to the speaker, so that the words don't move when it comes. */
.speech .verdict {
  position: absolute;
  top: 50%;
  left: -0.45rem;
  scale: 0.85;
}

.replay {
  flex: none;
  border-radius: 2rem;
  background: var(--paper);
}

.replay:hover { background: var(--line) }

.points { font-weight: 400 }

@media (max-width: 64rem) {
  .evidence { grid-template-columns: minmax(0, 1fr) }
  .remarks { order: -1 }
}

/* On a phone the days slide sideways, so that one is always in sight above the grid. */
@media (max-width: 46rem) {
  .evidence { gap: 0.4rem }

  .days {
    display: flex;
    gap: 0.5rem;
    margin-inline: calc(-1 * var(--gutter));
    padding: 0.25rem var(--gutter);
    overflow-x: auto;
    scroll-padding-inline: var(--gutter);
    scroll-snap-type: x mandatory;
  }

  .division {
    flex: 0 0 min(21rem, 90%);
    scroll-snap-align: center;
  }

  /* A hint may wait at the foot of the window, so its clue leaves room for it. */
  .clue.hinted, .speech.hinted { scroll-margin-bottom: var(--hint-room) }

  /* A day that was scrolled only as far as the edge could snap back out of sight. */
  .division.hinted { scroll-margin-inline: max(0px, 50vw - 12rem) }

  .clue { gap: 0.25rem; padding: 0.4rem 0.6rem 0.6rem }
  .remarks ul { gap: 0.25rem }
  .speech :global(.face) { width: 1.9rem }
  .speech p { padding: 0.15rem 0.55rem; font-size: 0.85rem }
}
