.guide {
  display: grid;
  grid-template-columns: repeat(auto-fit, minmax(min(18rem, 100%), 1fr));
  gap: 0.75rem 1.5rem;
  align-content: start;
  padding-inline: 0.5rem;
  font-size: 0.9rem;
}

h2 {
  display: flex;
  align-items: center;
  gap: 0.4rem;
  margin: 0 0 0.2rem;
  font-size: 1rem;
}

p {
  margin: 0;
  color: var(--faint-ink);
  line-height: 1.4;
}

details { grid-column: 1 / -1 }
details p + p { margin-top: 0.4rem }
details :global(dl) { max-width: 22rem }

@media (hover: none) {
  details { display: none }
}
