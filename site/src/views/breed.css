.breed { display: grid; grid-template-columns: minmax(0, 1fr); gap: 1.25rem 1.5rem; }

@media (width >= 62rem) {
  .breed {
    grid-template: minmax(0, 1fr) auto / 14rem minmax(0, 1fr) 16rem;
    height: max(calc(100dvh - 6.3rem), 39rem);
  }

  .locks { grid-area: 1 / 1 / span 2; }
}
