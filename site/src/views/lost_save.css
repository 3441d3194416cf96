.alert {
  display: flex;
  align-items: center;
  gap: 0.6rem;
  margin: 0.1rem 0 0.5rem;
  padding: 0.35rem 0.4rem 0.35rem 0.8rem;
  border: 1.5px solid var(--wax);
}

p { flex: 1; margin: 0; line-height: 1.25; color: var(--wax); }
button { flex: none; }
