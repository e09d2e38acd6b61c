table {
  --cell-height: 4.25rem;

  width: calc(100% + 0.5rem);
  margin: -0.25rem;
  border: 0;
  border-collapse: separate;
  border-spacing: 0.25rem;
  table-layout: fixed;

  /* A toy that drops into the last row would otherwise flash a scroll bar. */
  overflow-y: clip;
}

table[data-toys="5"] { --cell-height: 4rem }
table[data-toys="6"] { --cell-height: 3.6rem }
table[data-toys="7"] { --cell-height: 3.25rem }

tr, th, td {
  height: auto;
  padding: 0;
  border: 0;
  background: none;
  text-align: center;
  vertical-align: middle;
}

tfoot th { position: relative }
tfoot td { vertical-align: top }

.rank {
  width: 2.1rem;
  color: var(--faint-ink);
  font-size: 0.85rem;
  font-weight: 700;
}

.rank :global(svg) {
  display: block;
  margin: 0 auto;
  color: #e5463b;
  fill: currentColor;
}

.child {
  --head-height: 2.4rem;

  display: flex;
  justify-content: center;
  align-items: center;
  height: var(--head-height);
  color: var(--child-ink);
  font-size: 1rem;
  font-weight: 700;
}

/* In a narrow column the face shrinks, to leave room for the name and the bulb. */
.child :global(.face) {
  width: clamp(1rem, 100% - 3.8rem, var(--head-height));
  margin-right: min(0.4rem, 3%);
}

.bulb {
  display: grid;
  flex: none;
  place-items: center;
  width: clamp(1.5rem, 25%, 2rem);
  height: 1.9rem;
  min-height: 0;
  padding: 0;
  border-radius: 0.5rem;
  color: inherit;
}

.bulb :global(svg) { fill: color-mix(in srgb, var(--marker) 55%, transparent) }
.bulb:enabled:hover { background: color-mix(in srgb, var(--marker) 35%, transparent) }

.cell {
  display: grid;
  grid-template-columns: minmax(0, 1fr);
  place-items: center;
  width: 100%;
  height: var(--cell-height);
  padding: 0;
  border: 2px solid transparent;
  border-radius: 0.7rem;
  background: var(--child-wash);
  scroll-margin: 0.25rem;
  transition: border-color 0.1s, box-shadow 0.1s;
}

.cell:hover { border-color: color-mix(in oklab, var(--child) 45%, transparent) }

.cell[aria-pressed="true"] {
  border-color: var(--child-ink);
  box-shadow: 0 0 0 1.5px var(--child-ink);
}

.cell.hinted { box-shadow: 0 0 0 3px var(--marker) }

.cell.impossible {
  background-image: repeating-linear-gradient(-45deg, transparent 0 8px, color-mix(in srgb, var(--wrong) 16%, transparent) 0 14px);
}

.unknown {
  color: var(--child-ink);
  font: 700 1.3rem var(--font-heading);
  opacity: 0.35;
}

.placed, .inferred { width: calc(var(--cell-height) - 0.6rem) }
.placed { animation: drop-in 0.22s ease-out }
.inferred { opacity: 0.5 }

/* The toys shrink to share a narrow cell's width. */
.maybes {
  --toy-size: 1.9rem;

  display: grid;
  grid-template-columns: repeat(var(--columns), minmax(0, var(--toy-size)));
  justify-content: center;
  gap: 0.125rem 0.2rem;
  width: 100%;
  padding-inline: 0.2rem;
}

.maybes.two-rows { --toy-size: calc(var(--cell-height) / 2 - 0.25rem) }
.maybes :global(.toy) { width: 100% }

/* When the puzzle is solved, the toys hop in a wave. */
.solved .cell { border-color: transparent; box-shadow: none }
.solved .inferred { opacity: 1 }

.solved .placed, .solved .inferred { animation: hop 0.7s calc(var(--wave) * 90ms) 2 }

@keyframes hop {
  30% { translate: 0 -0.7rem; rotate: -8deg }
  60% { translate: 0 0; rotate: 4deg }
}

/* Where the rows scroll by themselves, the children's names come back with the first. */
@media (width > 46rem) {
  tr:first-child .cell { scroll-margin-top: 3rem }
}

@media (max-width: 46rem) {
  table[data-toys] { --cell-height: 3rem }

  /* Here the rows scroll with the page, and have to clear the tray. */
  .cell { scroll-margin-bottom: var(--dock-room) }

  .child { --head-height: 1.9rem }
  .rank { width: 1.7rem }
}
