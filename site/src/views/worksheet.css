/* Each offer spans two half rows, so the two sides' offers interleave down the page. */
.ladder {
  --spine: 2.5rem;
  display: grid;
  grid-template: repeat(9, 1.62rem) / minmax(0, 1fr) var(--spine) minmax(0, 1fr);
  margin: 0;
  padding: 0;
  list-style: none;
}

.rung {
  position: relative;
  display: flex;
  align-items: center;
  gap: 0.4rem;
  margin: 0.15rem 0;
  padding: 0 0.35rem;
  border: 1px solid var(--rule);
  border-radius: 8px;
  background: var(--slip);
  transition: opacity 0.3s, box-shadow 0.3s;
}

.rung.seller { grid-column: 3; color: var(--seller-ink); }
.rung.buyer {
  grid-column: 1;
  flex-direction: row-reverse;
  text-align: end;
  color: var(--buyer-ink);
}
.rung.spoken { box-shadow: 0 0 0 3px var(--gold); }
.rung.unspoken { opacity: 0.3; }
.rung.faulty { border-color: var(--wax); background: #fde3d8; }

.price {
  flex: none;
  width: 2.5rem;
  font-size: 1.4rem;
  text-align: center;
}

.price.restored,
input.price {
  font-style: italic;
  font-weight: 400;
  color: var(--pen);
}

input.price {
  height: 2.25rem;
  min-height: 0;
  padding: 0;
  border: 1.5px dashed var(--faded);
  background: #fff;
  box-shadow: none;
}

input.price:placeholder-shown:not(:focus) { background: #ead9b4; }
input.price:focus { border: 1.5px solid var(--pen); outline: 2px solid #1f4fa355; }

.annotation {
  min-width: 0;
  line-height: 1.05;
}

.step { font-size: 0.9rem; }

.annotation small {
  display: block;
  font-size: 0.72rem;
  color: var(--faded);
}

.annotation :global(svg) {
  display: inline;
  width: 0.8rem;
  height: 0.8rem;
  margin-inline: 0.1rem;
  vertical-align: -0.15em;
  stroke-width: 3.5;
  color: #2c7a3f;
}

.step :global(svg) { color: var(--wax); }

/* A gap sits on the spine, level with where this offer overlaps the one before. */
.gap {
  position: absolute;
  top: -0.1rem;
  width: var(--spine);
  font-size: 0.86rem;
  font-weight: 700;
  line-height: 1.4rem;
  text-align: center;
  white-space: nowrap;
  color: var(--ink);
}

.seller .gap { right: calc(100% + 1px); }
.buyer .gap { left: calc(100% + 1px); }
.gap small { font-size: 0.66rem; font-weight: 400; color: var(--faded); }
.gap.closed { font-size: 0.78rem; color: var(--wax); }

.fault { color: var(--wax); }
.link { margin-inline-end: 0.5rem; font: inherit; text-decoration: underline; }

@media (width <= 76rem) {
  .ladder { --spine: 2.3rem; grid-template-rows: repeat(9, 1.75rem); }
  .rung { gap: 0.35rem; padding: 0 0.25rem; }
  .price { width: 2.2rem; font-size: 1.3rem; }
}

@media (width <= 62rem) {
  .ladder { grid-template-rows: none; grid-auto-rows: minmax(1.75rem, auto); }
}
