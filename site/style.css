@import "stet/look";

@palette { color: #a3301f; gray: warm }

:root {
  --font-sans: "Iowan Old Style", "Palatino Linotype", Palatino, Charter, "Liberation Serif", serif;
  --font-heading: var(--font-sans);
  --font-size: 1rem;
  --radius: 7px;

  --desk: #1d3532;
  --paper: #f1e3c2;
  --slip: #fffaec;
  --rule: #8a673933;
  --ink: #33231a;
  --faded: #6b5337;
  --pen: #1f4fa3;
  --wax: #a3301f;
  --wax-ink: #fff6e6;
  --gold: #f2bb45;
  --seller-ink: #7d2a18;
  --buyer-ink: #1c5147;

  /* The shape of the hole that's left where a price was torn out. */
  --hole: polygon(6% 14%, 28% 0, 47% 11%, 72% 2%, 97% 12%, 90% 44%, 100% 78%, 76% 98%, 55% 87%,
    30% 100%, 3% 86%, 11% 52%);

  background: var(--desk);
}

body {
  background: radial-gradient(120% 70% at 50% 0, #2f544d, #0000) no-repeat;
  color: var(--ink);
  font-variant-numeric: lining-nums;
}

.tint-mira { --tint: #d9822b; }
.tint-otto { --tint: #3f7fa6; }
.tint-suki { --tint: #b5476b; }
.tint-tariq { --tint: #3f8560; }
.tint-ada { --tint: #5c9aa3; }
.tint-bram { --tint: #c9a53e; }
.tint-cleo { --tint: #8a68b8; }
.tint-dov { --tint: #7f9a52; }

.desk {
  max-width: 86rem;
  margin: 0 auto;
  padding: 0 1.1rem 1.1rem;
  background: none;
  color: var(--ink);
}

.spread {
  display: grid;
  grid-template:
    "ledger stall" auto
    "habits stall" 1fr / minmax(0, 1fr) 29rem;
  gap: 0.8rem;
  align-items: start;
}

.page {
  border-radius: 10px;
  background: var(--paper);
  box-shadow: inset 0 0 3rem #b98f4d40, 0 0.4rem 1.2rem #0006;
}

.ledger { container-type: inline-size; grid-area: ledger; padding: 0.6rem 0.8rem 0.4rem; }
.habits { container-type: inline-size; grid-area: habits; padding: 0.5rem 0.8rem 0.8rem; }

/* The deal or dossier that's showing, with the advice and the buttons at its foot. */
.panel { grid-area: stall; outline: none; }

.advice {
  min-height: 3.75em;
  margin: 0;
  font-size: 0.95rem;
  line-height: 1.25;
}

.reply { color: var(--pen); }

/* A proved habit, beside its owner's name. */
.wax-badge {
  padding: 0.08rem 0.4rem;
  border-radius: 1rem;
  background: var(--wax);
  color: var(--wax-ink);
}

.buttons {
  display: flex;
  flex-wrap: wrap;
  gap: 0.4rem;
}

.buttons button { padding-inline: 0.6rem; }
.buttons .primary { margin-inline-start: auto; font-weight: 700; }
.buttons button:not(.primary) { border-color: #8a673966; background: #fffaec90; color: var(--ink); }

/* It stays in sight while the page is scrolled to the habits. */
@media (width > 62rem) and (height > 44rem) {
  .panel { position: sticky; top: 0.6rem; }
}

.intro {
  margin: 0 0.3rem 0.1rem;
  font-size: 0.92rem;
  font-style: italic;
  line-height: 1.3;
  color: var(--faded);
}
.intro .sellers { color: var(--seller-ink); }
.intro .buyers { color: var(--buyer-ink); }

.habits header {
  display: flex;
  flex-wrap: wrap;
  align-items: baseline;
  gap: 0 0.8rem;
  margin-bottom: 0.35rem;
}

.habits h2 { margin: 0; font-size: 1.15rem; }
.habits header p { margin: 0; font-size: 0.88rem; font-style: italic; color: var(--faded); }

@keyframes stamp {
  from { scale: 2.2; opacity: 0; }
  60% { scale: 0.92; opacity: 1; }
}

@media (prefers-reduced-motion: reduce) {
  *, ::before, ::after { animation: none !important; transition: none !important; }
}

dialog { background: var(--paper); }
dialog,
dialog > p { color: var(--ink); }
dialog button:not(.primary, .danger) { background: var(--slip); }
dialog.parchment { width: min(34rem, 100vw - 1.5rem); }

@media (width > 105rem) and (height > 56rem) {
  :root { font-size: 120%; }
}

@media (width <= 76rem) {
  .spread { grid-template-columns: minmax(0, 1fr) 26rem; }
}

@media (width <= 62rem) {
  .desk { max-width: 46rem; padding: 0 0.4rem 0.6rem; }
  .spread { grid-template: "ledger" "stall" "habits" / minmax(0, 1fr); gap: 0.6rem; }
  .ledger { padding-inline: 0.3rem; }
}
