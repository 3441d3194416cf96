form {
  display: grid;
  gap: 0.45rem;
  max-width: none;
  padding: 0.5rem 0.8rem 0.8rem;
}

.pickers {
  display: grid;
  grid-template-columns: repeat(2, minmax(0, 1fr));
  gap: 2.5rem;
}
