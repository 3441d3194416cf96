.cards {
  display: grid;
  grid-template-columns: repeat(var(--across), minmax(0, 1fr));
  gap: 0.45rem;
  margin: 0;
  padding: 0;
  list-style: none;
}

.cards li {
  position: relative;
  display: flex;
  flex-direction: column;
  gap: 0.15rem;
  margin: 0;
  padding: 0.45rem 0.55rem 0.3rem;
  border: 1px solid var(--rule);
  border-radius: 6px;
  background: #fffaecb0;
}

h3 {
  margin: 0;
  display: flex;
  align-items: center;
  gap: 0.35rem;
  font-size: 0.98rem;
  font-weight: 700;
  letter-spacing: 0;
}

h3 :global(svg) { flex: none; color: var(--wax); }

p {
  flex: 1;
  margin: 0;
  font-size: 0.84rem;
  line-height: 1.22;
}

.owners {
  --portrait-size: 1.35rem;
  position: absolute;
  right: 0.15rem;
  bottom: -0.2rem;
  display: flex;
}

small {
  font-size: 0.78rem;
  font-style: italic;
  color: var(--faded);
}

.owner { display: flex; animation: stamp 0.45s ease-out; }
.owner.penciled { filter: grayscale(1); opacity: 0.65; }

@container (width <= 40rem) {
  .cards { grid-template-columns: repeat(auto-fill, minmax(9.5rem, 1fr)); }
}
