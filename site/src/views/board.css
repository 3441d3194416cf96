.board {
  width: 100%;
  margin-bottom: 0;
  table-layout: fixed;
  border-collapse: separate;
  border-spacing: 0;
  background: none;
}

.board tr,
.board th,
.board td {
  height: auto;
  border: 0;
  background: none;
  color: inherit;
}

.board th,
.board td {
  padding: 0.3rem;
  vertical-align: middle;
}

.board tbody tr > * { border-top: 1px solid var(--rule); }
.board tr > :first-child { border-right: 3px double #b5524066; }

.board .corner {
  width: 9.2rem;
  font-size: 0.72rem;
  letter-spacing: 0.08em;
  text-transform: uppercase;
  color: var(--faded);
}

.corner span { display: block; }
.corner span:first-child { text-align: end; color: var(--seller-ink); }
.corner span:first-child::after { content: " →"; }
.corner span:last-child { margin-top: 1.3rem; color: var(--buyer-ink); }
.corner span:last-child::after { content: " ↓"; }

.stamp {
  display: block;
  width: fit-content;
  margin: auto;
  padding: 0.1em 0.3em;
  border: 0.25em double;
  border-radius: 0.3em;
  color: var(--wax);
  font-size: min(1.15rem, 2.1cqw);
  rotate: -14deg;
  animation: stamp 0.6s ease-out;
}

/* Each seller stands under a striped awning with a scalloped edge. */
.stall::before {
  content: "";
  display: block;
  height: 16px;
  margin-bottom: 0.3rem;
  border-radius: 5px 5px 0 0;
  background: linear-gradient(90deg, var(--tint) 50%, #fffaf0 0) 0 0 / 25% 100%;
  mask:
    linear-gradient(#000 0 0) 0 0 / 100% 9px no-repeat,
    radial-gradient(50% 100% at 50% 0, #000 97%, #0000) 0 9px / 12.5% 7px repeat-x;
}

.nameplate {
  --portrait-size: 2.9rem;
  display: flex;
  align-items: center;
  justify-content: start;
  gap: 0.45rem;
  width: 100%;
  border-radius: 6px;
  text-align: start;
  line-height: 1.2;
}

.nameplate:hover { background: #fffaec90; }

.nameplate b {
  display: block;
  font-size: 1.05rem;
  text-decoration: underline dotted var(--faded);
  text-underline-offset: 0.15em;
}

.nameplate small {
  display: inline-block;
  font-size: 0.76rem;
  font-weight: 400;
  white-space: nowrap;
}

.nameplate small:not(.wax-badge) { font-style: italic; color: var(--faded); }
.nameplate .wax-badge { animation: stamp 0.45s ease-out; }

.slip {
  --ragged: polygon(0 3%, 9% 0, 22% 3%, 37% 0, 51% 2%, 68% 0, 84% 3%, 100% 0, 99% 30%, 100% 62%,
    98% 100%, 90% 95%, 81% 100%, 70% 94%, 61% 99%, 50% 95%, 38% 100%, 29% 94%, 17% 99%, 8% 95%,
    0 100%, 1% 55%);
  position: relative;
  isolation: isolate;
  display: block;
  width: 100%;
  padding: 0.75rem 0.45rem 0.85rem;
  border-radius: 6px;
  background: none;
  filter: drop-shadow(0 1px 1.5px #4a2c1050);
  transition: translate 0.15s;
}

.slip::before {
  content: "";
  position: absolute;
  inset: 0;
  z-index: -1;
  background: var(--slip);
  clip-path: var(--ragged);
  transition: background 0.6s;
}

tr:nth-child(even) td:nth-child(odd) .slip::before,
tr:nth-child(odd) td:nth-child(even) .slip::before { scale: -1 -1; }

.slip:hover { translate: 0 -2px; }
.slip.locked { filter: none; }
.slip.locked::before { background: #e3d0a8; }
.slip.locked .offers { opacity: 0.8; }
.slip.open { filter: drop-shadow(0 0 5px #eea012) drop-shadow(0 1px 1px #4a2c1060); }
.slip.settled::before { clip-path: inset(0 round 4px); }
.nameplate[aria-current],
.slip[aria-current] { outline: 2.5px solid var(--ink); outline-offset: 1px; }
.nameplate:focus-visible,
.slip:focus-visible { outline: 2.5px dashed var(--pen); outline-offset: 1px; }

/* The look exempts whatever is current from high contrast, which would leave our inks on black. */
@media (forced-colors: active) {
  .nameplate[aria-current],
  .slip[aria-current] { forced-color-adjust: auto; background: none; color: ButtonText; }
}

/* The offers zigzag between the seller's line and the buyer's, in the order that they were made. */
.offers {
  display: grid;
  grid-template: 1.35rem 1.35rem / repeat(9, minmax(0, 1fr));
  gap: 0.15rem 0;
}

.offer {
  display: grid;
  place-items: center;
  justify-self: center;
  font-size: 1.02rem;
  font-weight: 700;
  line-height: 1;
}

.offer.seller { grid-row: 1; color: var(--seller-ink); }
.offer.buyer { grid-row: 2; color: var(--buyer-ink); }
.offer.restored { color: var(--pen); font-style: italic; font-weight: 400; }

.offer.torn {
  justify-self: stretch;
  margin: 1px 3px;
  background: #8a67394d;
  clip-path: var(--hole);
}

.offer.torn:nth-child(3n) { scale: -1 1; }
.offer.torn:nth-child(4n) { scale: 1 -1; }

/* High contrast and printers drop backgrounds, but keep borders. */
@media (forced-colors: active), print {
  .offer.torn { border: 1px solid; border-radius: 3px; background: none; clip-path: none; }
}

.mark {
  position: absolute;
  top: -0.2rem;
  right: -0.2rem;
  display: grid;
  place-items: center;
  width: 1.35rem;
  height: 1.35rem;
  border-radius: 50%;
  color: var(--faded);
}

.mark :global(svg) { width: 62%; height: 62%; }
.locked .mark { top: 0.1rem; right: 0; }
.open .mark { background: var(--gold); color: var(--ink); }
.settled .mark { background: var(--wax); color: var(--wax-ink); }
.open .mark,
.settled .mark { animation: stamp 0.45s ease-out; }

/* On a narrow page, each name goes under its portrait. */
@container (width <= 46rem) {
  .board .corner { width: 5.4rem; }
  .nameplate { --portrait-size: 2.4rem; flex-direction: column; gap: 0.1rem; text-align: center; }
  .nameplate b { font-size: 0.92rem; line-height: 1; }
  .slip { padding: 0.95rem 0.15rem 0.65rem; }
  .offer { font-size: min(0.92rem, 2.6cqw); }
}

@container (width <= 32rem) {
  .board .corner { width: 3.6rem; font-size: 0.56rem; letter-spacing: 0; }
  .board th,
  .board td { padding: 0.2rem 0.1rem; }
  .board tr > :first-child { border-right: 0; }
  .nameplate { --portrait-size: 2rem; }
  .nameplate small { font-size: 0.6rem; }
  .nameplate .wax-badge { padding-inline: 0.15rem; border-radius: 3px; }
  .slip { padding: 1rem 0.15rem 0.8rem; }
  .offers { grid-template-rows: 1.05rem 1.05rem; }
  .offer { font-size: min(0.85rem, 3.3cqw); }
  .offer.torn { margin: 1px; }
  .mark { width: 1.1rem; height: 1.1rem; right: -0.1rem; }
}

/* A phone has no room for the zigzag, so each bid goes straight under the ask that it answers. */
@container (width <= 29rem) {
  .board { width: calc(100% + 0.4rem); margin-inline: -0.2rem; }
  .slip { padding-inline: 0; }
  .offers { grid-template-columns: repeat(4, 0 minmax(0, 1fr)) 0; }
  .offer.torn { margin-inline: 2px; }
}
