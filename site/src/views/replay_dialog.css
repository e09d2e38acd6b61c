/* The caption keeps its height, so that the buttons stay under the pointer. */
.caption {
  min-height: 4.6rem;
  text-align: center;
  text-wrap: balance;
}

.caption p { margin: 0 }
.pick { font-size: 1.1rem; font-weight: 700 }
.ending { color: var(--faint-ink) }

.controls {
  display: flex;
  flex-wrap: wrap;
  gap: 0.4rem;
}

.play { min-width: 6rem }
.controls .primary { margin-left: auto }
