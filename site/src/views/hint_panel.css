.hint {
  display: grid;
  gap: 0.3rem;
  padding: 0.25rem 0.3rem 0.25rem 0.7rem;
  border-radius: 0.8rem;
  background: color-mix(in srgb, var(--marker) 22%, transparent);
  font-size: 0.9rem;
  line-height: 1.35;
  animation: rise-in 0.2s ease-out;
}

header {
  display: flex;
  align-items: center;
  gap: 0.4rem;
  font-weight: 700;
}

p { flex: 1; margin: 0 }

.follow {
  justify-self: end;
  margin: 0 0.25rem 0.3rem;
}
