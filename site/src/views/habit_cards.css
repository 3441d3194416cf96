.cards {
  display: grid;
  grid-template-columns: repeat(var(--across), minmax(0, 1fr));
  gap: 0.45rem;
  margin: 0;
  padding: 0;
  list-style: none;
}

.cards li {
  display: flex;
  flex-direction: column;
  gap: 0.15rem;
  margin: 0;
  padding: 0.45rem 0.55rem 0.3rem;
  border: 1px solid var(--rule);
  border-radius: 6px;
  background: #fffaecb0;
}

h3 {
  display: flex;
  align-items: center;
  gap: 0.35rem;
  font-size: 0.98rem;
  font-weight: 700;
  letter-spacing: 0;
}

h3 :global(svg) { flex: none; color: var(--wax); }

p {
  flex: 1;
  margin: 0;
  font-size: 0.84rem;
  line-height: 1.22;
}

footer {
  --portrait-size: 1.3rem;
  display: flex;
  flex-wrap: wrap;
  align-items: center;
  gap: 0.25rem;
  min-height: 1.5rem;
}

small {
  margin-inline-end: auto;
  font-size: 0.78rem;
  font-style: italic;
  color: var(--faded);
}

.owner { display: flex; animation: stamp 0.45s ease-out; }
.owner.penciled { filter: grayscale(1); opacity: 0.65; }
