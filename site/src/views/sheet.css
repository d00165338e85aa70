.contact-sheet {
  --tile-height: max(7.5rem, 9.2vw);
  display: grid;
  grid-template-columns: repeat(auto-fill, minmax(max(6.3rem, 9%), 1fr));
  gap: 0.4rem;
  padding: 1rem;
  border-radius: 1rem;
  font-size: 0.75rem;
}

.vacancy { height: var(--tile-height); border: 1px dashed #cbbd9f; border-radius: 0.6rem; }
