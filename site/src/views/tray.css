.tray p {
  margin: 0 0 0.35rem;
  text-align: center;
}

.tray b { color: var(--child-ink) }

ul {
  display: flex;
  justify-content: center;
  gap: 0.3rem;
  margin: 0;
  padding: 0;
  list-style: none;
}

li {
  display: grid;
  flex: 0 1 4.25rem;
  min-width: 0;
}

button {
  position: relative;
  display: block;
  width: 100%;
  min-height: 0;
  border: 2px solid var(--line);
  text-align: center;
}

button:enabled:hover { background: var(--child-wash) }

.put {
  padding: 0.25rem;
  border-radius: 0.7rem 0.7rem 0 0;
  background: var(--tile);
}

.put :global(.toy) { width: 100% }

.put[aria-pressed="true"] {
  border-color: var(--child-ink);
  background: var(--child-wash);
}

.used :global(.toy), .crossed :global(.toy) { opacity: 0.35 }
.crossed .put::after { content: ""; position: absolute; inset: 15%; background: var(--slash) }

.pencil {
  padding: 0;
  border-top: 0;
  border-radius: 0 0 0.7rem 0.7rem;
  color: var(--faint-ink);
  font-size: 0.8rem;
  font-weight: 700;
  line-height: 1.6rem;
}
