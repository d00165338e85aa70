.breed { display: grid; grid-template-columns: minmax(0, 1fr); gap: 1.25rem 1.5rem; }
.locks > header { display: flex; align-items: center; justify-content: space-between; gap: 0.5rem; }

/* In one column the stage scrolls away above the parts, so this shows what Next form has done. */
.glimpse { position: sticky; top: 0; z-index: 1; height: min(22dvh, 11rem); padding: 0.5rem; border-radius: 0.7rem; }
.locks :global(.parts button) { scroll-margin-block: min(24dvh, 12rem) 4.5rem; }

.lineage { display: grid; gap: 1.6rem; align-content: start; }

.progress { display: grid; grid-row: 2; grid-template: 5.4rem / 7.5rem minmax(0, 1fr); gap: 1.25rem; align-items: center; }
.progress b { color: var(--foreground); font: 2rem var(--font-heading); }
.progress progress { width: 100%; }

.strip {
  --tile-height: 4.5rem;
  display: grid;
  grid-auto-flow: column;
  grid-auto-columns: 5.2rem;
  gap: 0.4rem;
  padding: 3px;
  overflow-x: auto;
  scrollbar-width: thin;
  font-size: 0.62rem;
}

@media (width >= 62rem) {
  .breed {
    grid-template: minmax(0, 1fr) auto / 17.75rem minmax(0, 1fr) 16rem;
    height: max(calc(100dvh - 6.3rem), 32rem);
  }

  .glimpse { display: none; }
  .lineage { grid-area: 1 / 3 / span 2; }
  .locks { grid-area: 1 / 1 / span 2; }
}
