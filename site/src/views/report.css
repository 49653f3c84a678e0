.report {
  display: grid;
  grid-template-columns: minmax(0, 1fr);
  gap: 1.5rem;
  max-width: 52rem;
  margin-inline: auto;
  padding: 1.5rem 0.75rem 3rem;
}
