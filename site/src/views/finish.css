.finish {
  display: grid;
  justify-items: center;
  gap: 0.4rem;
  padding: 0.75rem;
  border-radius: 0.8rem;
  background: color-mix(in srgb, var(--marker) 20%, transparent);
  text-align: center;
  animation: rise-in 0.4s ease-out;
}

h2 {
  margin: 0;
  font: 700 1.45rem var(--font-heading);
}

p {
  margin: 0;
  font-size: 0.92rem;
  text-wrap: balance;
}
