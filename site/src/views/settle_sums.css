/* The button is under the board, unless there's room for it beside the intro. */
.sums { display: flex; justify-content: end; align-items: center; padding: 0.2rem 0.3rem; }
.sums button { border-color: #8a673966; background: var(--slip); color: var(--ink); }

@media (width > 76rem) {
  :global(.ledger) {
    display: grid;
    grid-auto-flow: dense;
    grid-template-columns: minmax(0, 1fr) auto;
  }

  :global(.ledger > :not(.intro, .sums)) { grid-column: 1 / -1; }
  .sums { padding-block: 0; }
}

/* The clerk's report is the toast of `report_kind`. It keeps clear of the buttons at the foot of
   the deal or dossier. */
:global(.toasts:has([data-kind="success"])) {
  --toasts-inset: auto auto 1rem 1rem;

  @media (width <= 62rem) {
    --toasts-inset: 0 1rem auto auto;

    /* There it would cover the bubbles, so it goes just above the buttons while a bargain plays. */
    :global(.desk:has(.haggling)) & { --toasts-inset: auto auto 4rem 1rem; }
  }
}
