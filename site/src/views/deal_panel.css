.panel { grid-area: stall; outline: none; }

form {
  display: grid;
  gap: 0.45rem;
  max-width: none;
  padding: 0.5rem 0.8rem 0.8rem;
}

.pickers {
  display: grid;
  grid-template-columns: repeat(2, minmax(0, 1fr));
  gap: 2.5rem;
}

.buttons {
  display: flex;
  flex-wrap: wrap;
  gap: 0.4rem;
}

.buttons button { padding-inline: 0.6rem; }
.buttons .primary { margin-inline-start: auto; font-weight: 700; }
.buttons button:not(.primary) { border-color: #8a673966; background: #fffaec90; color: var(--ink); }

/* The deal stays in sight while the page is scrolled to the habits. */
@media (width > 62rem) and (height > 44rem) {
  .panel { position: sticky; top: 0.6rem; }
}
