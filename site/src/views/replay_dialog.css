/* In a short window, only the playroom shrinks. */
.player {
  display: flex;
  flex-direction: column;
  gap: inherit;
}

.player :global(.stage) { min-height: 6rem }

/* The caption keeps its height, so that the buttons stay under the pointer. */
.caption {
  flex: none;
  min-height: 4.6rem;
  line-height: 1.3;
  text-align: center;
  text-wrap: balance;
}

.caption p { margin: 0 }
.pick { font-size: 1.1rem; font-weight: 700 }
.ending { color: var(--faint-ink) }

.controls {
  display: flex;
  flex-wrap: wrap;
  gap: 0.4rem;
}

.play { min-width: 6rem }
.controls .primary { margin-left: auto }

/* On a phone held sideways, the playroom goes beside the turns and the caption. */
@media (height < 34rem) and (width >= 34rem) {
  .player {
    display: grid;
    grid-template-columns: repeat(2, minmax(0, 1fr));
    column-gap: 0.75rem;
  }

  .player :global(.stage) { grid-row: span 2; align-self: center }
  .caption { min-height: 8.2rem }
  .controls { grid-column: span 2 }
}
