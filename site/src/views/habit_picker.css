.picker { display: grid; grid-template-columns: minmax(0, 1fr); gap: 0.15rem; }
.picker.seller { color: var(--seller-ink); }
.picker.buyer { color: var(--buyer-ink); }
.who { font-size: 0.95rem; line-height: 1.2; }
.who b { font-size: 1.1rem; }

.picker > :global(button),
.seal {
  display: flex;
  align-items: center;
  justify-content: start;
  gap: 0.4rem;
  width: 100%;
  height: 2.25rem;
  font-size: 1rem;
}

.picker > :global(button) {
  border: 1.5px dashed var(--faded);
  background-color: #fff;
  color: var(--pen);
  font-style: italic;
}

.seal {
  padding: 0 0.6rem;
  border-radius: var(--radius);
  background: var(--wax);
  color: var(--wax-ink);
  font-weight: 700;
  white-space: nowrap;
}

.seal small {
  margin-inline-start: auto;
  font-size: 0.75rem;
  font-style: italic;
  font-weight: 400;
  color: inherit;
}

.picker :global(.habit-options) { --popover: var(--slip); color: var(--ink); }
.picker :global(.habit-options button) {
  height: auto;
  padding-block: 0.25rem;
  white-space: normal;
}
.picker :global(.habit-options) b { display: block; line-height: 1.2; }
.picker :global(.habit-options) small { display: block; font-size: 0.8rem; line-height: 1.15; }
.crossed b { color: var(--faded); font-weight: 400; text-decoration: line-through var(--wax) 2px; }

/* Where the cards are in sight, the list is kept short so that it doesn't cover the offers. */
@media (width > 62rem) {
  .picker :global(.habit-options > *) {
    display: grid;
    grid: repeat(var(--menu-rows), auto) / auto-flow 10.5rem;
  }

  .picker :global(.habit-options) small { display: none; }
}

@media (width <= 28rem) {
  .seal small { display: none; }
}
