h2 { margin: 0; font-size: 1.7rem; font-style: italic; color: var(--wax); outline: none; }
h3 { margin: 0.8rem 0 0; font-size: 1.1rem; }
p { margin: 0.3rem 0; line-height: 1.35; }

figure {
  display: flex;
  align-items: center;
  gap: 0.8rem;
  margin: 0.5rem 0;
}

figcaption {
  margin: 0;
  font-size: 0.9rem;
  font-style: italic;
  line-height: 1.25;
  color: var(--faded);
}

.example {
  display: grid;
  flex: none;
  grid-template-columns: repeat(6, 1.1rem);
  padding: 0.4rem 0.7rem;
  border-radius: 4px;
  background: var(--slip);
  box-shadow: 0 1px 2px #4a2c1050;
}

.example .seller { padding-bottom: 1.3rem; color: var(--seller-ink); }
.example .buyer { padding-top: 1.3rem; color: var(--buyer-ink); }

ul { display: grid; gap: 0.4rem; margin: 0.4rem 0 0.6rem; padding: 0; }
li { display: flex; gap: 0.6rem; margin: 0; line-height: 1.3; }

.mark {
  display: grid;
  flex: none;
  place-items: center;
  width: 1.7rem;
  height: 1.7rem;
  border-radius: 50%;
  background: #e3d0a8;
}

.mark.open { background: var(--gold); }
.mark.settled { background: var(--wax); color: var(--wax-ink); }
footer { display: flex; justify-content: end; margin-top: 0.6rem; }
