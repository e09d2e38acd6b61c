/* While a hint's own place is below the window, it waits at the window's foot. This margin and the
   hint's cancel out, and only let the hint rise out of the notebook, as far as the page's top. */
.runway { margin-bottom: 200rem }

.hint {
  position: sticky;
  bottom: 0.5rem;
  display: flex;
  flex-direction: column;
  gap: 0.3rem;
  max-height: calc(100dvh - 1rem);
  margin-top: -200rem;
  padding: 0.25rem 0.3rem 0.25rem 0.7rem;
  border-radius: 0.8rem;
  background: color-mix(in srgb, var(--marker) 22%, var(--sheet));
  box-shadow: 0 0 0 2px var(--marker);
  scroll-margin-top: 1rem;
  font-size: 0.9rem;
  line-height: 1.35;
  animation: rise-in 0.2s ease-out;
}

header {
  display: flex;
  align-items: center;
  gap: 0.4rem;
  font-weight: 700;
}

p { flex: 1; margin: 0 }

/* At this size it takes one line on a small phone, which leaves room for the clue. */
.stuck { flex: none; font-size: 0.8rem }

.reasoning {
  display: grid;
  gap: inherit;
  overflow-y: auto;
}

.follow {
  flex: none;
  align-self: end;
  margin: 0 0.25rem 0.3rem;
}
