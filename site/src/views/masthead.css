header {
  display: flex;
  flex-wrap: wrap;
  align-items: center;
  gap: 0.4rem 1.4rem;
  padding: 0.6rem 0;
  color: #f8ecd0;
}

h1 {
  margin: 0 auto 0 0;
  font-size: 1.75rem;
  font-style: italic;
  color: inherit;
}

nav,
.levels,
.numbers,
.score,
.actions {
  display: flex;
  align-items: center;
}

nav { gap: 0.5rem; }
.score { gap: 0.9rem; margin: 0; }
.score b { color: var(--gold); }
.actions { gap: 0.4rem; }

.levels,
.numbers {
  padding: 0.15rem;
  border-radius: 2rem;
  background: #00000038;
}

a,
.dead-end {
  display: grid;
  place-items: center;
  min-width: 1.9rem;
  height: 1.9rem;
  border-radius: 2rem;
  color: inherit;
  text-decoration: none;
}

.levels a { padding: 0 0.75rem; }
a:hover { background: #ffffff1c; }
a[aria-current] { background: var(--paper); color: var(--ink); font-weight: 700; }
.dead-end { opacity: 0.3; }
#number { min-width: 3rem; text-align: center; white-space: nowrap; }

button {
  height: 2.2rem;
  padding: 0 0.6rem;
  border: 0;
  border-radius: 2rem;
  background: #00000038;
  color: inherit;
  box-shadow: none;
}

button:hover:enabled { background: #ffffff1c; }
:focus-visible { outline: 2px solid var(--gold); }

@media (width <= 76rem) {
  header { column-gap: 0.6rem; }
  h1 { font-size: 1.5rem; }
  button span { display: none; }
}

@media (width <= 62rem) {
  header { padding-inline: 0.3rem; }
  .actions { order: 1; }
  nav { order: 2; flex: 1 1 100%; flex-wrap: wrap; justify-content: space-between; gap: 0.3rem; }
}

@media (width <= 36rem) {
  nav { font-size: 0.88rem; }
  .levels { flex-wrap: wrap; }
  .levels a { padding: 0 0.4rem; }
  .score { order: 3; flex: 1 1 100%; justify-content: center; font-size: 0.9rem; }
}
