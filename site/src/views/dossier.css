.dossier { display: grid; gap: 0.5rem; padding: 0.7rem 0.8rem 0.8rem; }

header {
  --portrait-size: 3.2rem;
  display: flex;
  align-items: center;
  gap: 0.7rem;
  padding-bottom: 0.5rem;
  border-bottom: 3px double #b5524066;
}

h2 { margin: 0; font-size: 1.45rem; font-style: italic; }
.seller h2 { color: var(--seller-ink); }
.buyer h2 { color: var(--buyer-ink); }
header p { margin: 0; font-size: 0.92rem; font-style: italic; color: var(--faded); }
h3 { margin: 0.2rem 0 0; font-size: 1.05rem; letter-spacing: 0; }

ul {
  display: grid;
  grid-template-columns: repeat(2, minmax(0, 1fr));
  margin: 0;
  padding: 0;
  list-style: none;
}

li { margin: 0; }

.exhibits { gap: 0.4rem 0.7rem; }
.exhibits p { margin: 0 0 0.15rem; font-size: 0.92rem; white-space: nowrap; }
.exhibits small { font-size: 0.72rem; }

.suspects { gap: 0.3rem 0.7rem; }

.suspects li {
  display: flex;
  min-height: 2.25rem;
  border: 1px solid var(--rule);
  border-radius: var(--radius);
  background: var(--slip);
}

.habit {
  display: flex;
  flex: 1;
  align-items: center;
  justify-content: start;
  gap: 0.4rem;
  padding: 0.2rem 0.5rem;
  line-height: 1.15;
  text-align: start;
  white-space: normal;
}

.habit :global(svg) { flex: none; }

.cross {
  display: grid;
  flex: none;
  place-items: center;
  width: 2.1rem;
  border-inline-start: 1px solid var(--rule);
  color: var(--wax);
}

.suspects button:hover { background: #8a67391f; }
.suspects button:focus-visible { outline: 2.5px dashed var(--pen); outline-offset: 1px; }

.suspects .penciled {
  border: 1px solid var(--pen);
  background: #fff;
  box-shadow: 0 0 0 1.5px var(--pen);
}

.penciled .habit { color: var(--pen); font-style: italic; }
.suspects :is(.crossed, .cleared) { background: #e3d0a8; color: var(--faded); }
:is(.crossed, .cleared) b { font-weight: 400; }
.crossed b { text-decoration: line-through var(--wax) 2px; }
.crossed .cross { color: inherit; }
.suspects .proved { background: var(--wax); color: var(--wax-ink); }

/* The look exempts a pressed button from high contrast, so this one has to ask for its colors. */
@media (forced-colors: active) {
  .suspects .penciled .habit {
    background: Highlight;
    color: HighlightText;
    outline-color: CanvasText;
  }
}

@media (width <= 28rem) {
  .dossier { padding-inline: 0.5rem; }
  .exhibits,
  .suspects { column-gap: 0.4rem; }
  .habit { gap: 0.25rem; padding-inline: 0.3rem; font-size: 0.92rem; }
}
