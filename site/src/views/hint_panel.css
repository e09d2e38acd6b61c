/* While a hint's own place is below the window, it waits at the window's foot. This margin and the
   hint's cancel out, and only let the hint rise out of the notebook, as far as the page's top. */
.runway { margin-bottom: 200rem }

.hint {
  --wash: color-mix(in srgb, var(--marker) 22%, var(--sheet));

  position: sticky;
  bottom: 0.5rem;
  display: flex;
  flex-direction: column;
  gap: 0.3rem;
  max-height: calc(100dvh - 1rem);
  margin-top: -200rem;
  padding: 0.25rem 0.3rem 0.25rem 0.7rem;
  border-radius: 0.8rem;
  background: var(--wash);
  box-shadow: 0 0 0 2px var(--marker);
  scroll-margin-top: 1rem;
  font-size: 0.9rem;
  line-height: 1.35;
  animation: rise-in 0.2s ease-out;
}

header {
  display: flex;
  align-items: center;
  gap: 0.4rem;
  font-weight: 700;
}

p { flex: 1; margin: 0 }

/* At this size it takes one line on a small phone, which leaves room for the clue. */
.stuck { flex: none; font-size: 0.8rem }

.reasoning {
  display: grid;
  gap: inherit;
  overflow-y: auto;
}

/* While the reasons' end is out of sight, this sticks to their foot and shows its label. It allows
   2 pixels, since a swipe can stop a fraction short of the end. */
.end { position: sticky; bottom: -2px }

.more {
  position: absolute;
  inset: auto 0 2px;
  display: none;
  justify-content: center;
  align-items: center;
  gap: 0.2rem;
  height: 1.75rem;
  padding-top: 0.6rem;
  border-bottom: 1px solid var(--faint-ink);
  background: linear-gradient(transparent, var(--wash) 0.7rem);
  color: var(--faint-ink);
  font-size: 0.8rem;
  font-weight: 700;
}

@container scroll-state(stuck: bottom) {
  .more { display: flex }
}

.follow {
  flex: none;
  align-self: end;
  margin: 0 0.25rem 0.3rem;
}

/* Only the reasons scroll, unless the window is so small that the conclusions have to as well.
   21rem by 34rem, here and below, is 336 by 544 pixels. Those are the last whole rems under
   340 by 550, the smallest window in which README.md promises to show a hint with its clue. */
@media (width >= 21rem) and (height >= 34rem) {
  .reasoning { grid-template-rows: minmax(0, auto) auto }
  .scroller { overflow-y: auto }
  .end { container-type: scroll-state }
}

/* A browser that can't tell when to show the label has a shadow, which the text's end covers. */
@supports not (container-type: scroll-state) {
  .scroller {
    background:
      linear-gradient(transparent, var(--wash) 40%) bottom / 100% 1.5rem no-repeat local,
      linear-gradient(transparent, var(--faint-ink)) bottom / 100% 0.6rem no-repeat;
  }
}

/* On a phone, a hint keeps to the room below its clue, less the gap under it and the two rings.
   46rem is where the page changes to its layout for phones. */
@media (21rem <= width <= 46rem) and (height >= 34rem) {
  .hint { max-height: calc(var(--hint-room) - 0.8rem) }
}
