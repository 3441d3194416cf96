h2 { margin: 0; font-size: 1.9rem; font-style: italic; color: var(--wax); outline: none; }
.summary { margin: 0.3rem 0 0.9rem; font-size: 1.05rem; }

h3 {
  display: flex;
  flex-wrap: wrap;
  align-items: baseline;
  justify-content: space-between;
  margin: 0;
  border-bottom: 1px solid var(--rule);
  font-size: 1.05rem;
}

small { font-style: italic; font-weight: 400; color: var(--faded); }

.ranking {
  --portrait-size: 2.3rem;
  display: grid;
  gap: 0.4rem;
  margin: 0.6rem 0 1rem;
  padding: 0;
  list-style: none;
}

li {
  display: grid;
  grid-template-columns: auto 5.6rem 1fr 1.8rem;
  align-items: center;
  gap: 0.6rem;
  margin: 0;
}

.name { display: grid; line-height: 1.1; }
.coins { text-align: end; }

.bar {
  height: 0.9rem;
  border-radius: 0.2rem;
  background: repeating-linear-gradient(90deg, var(--gold) 0 5px, #b9831f 5px 6px);
  transform-origin: left;
  animation: grow 0.8s ease-out;
}

footer { display: flex; flex-wrap: wrap; justify-content: end; gap: 0.4rem; }

@keyframes grow {
  from { scale: 0 1; }
}
