.stage { display: grid; grid-template: minmax(0, 1fr) auto / minmax(0, 1fr); gap: 0.9rem; min-height: 0; }

.specimen {
  display: grid;
  grid-template: auto minmax(0, 1fr) / minmax(0, 1fr) auto;
  padding: 1.25rem 1.5rem;
  border-radius: 1rem;
  background: radial-gradient(ellipse at 50% 55%, #fffaf0 15%, var(--paper) 62%, #e2d2b2);
  box-shadow: 0 0 5rem #f3b56222;
}

h2 { font-size: 2rem; line-height: 1.1; }
hgroup p { color: var(--faded-ink); }

.squint { display: grid; grid-template-columns: 64px 36px 20px; gap: 0 0.6rem; align-items: center; margin: 0; }
.squint figcaption { grid-column: 1 / -1; margin: 0; color: var(--faded-ink); font-size: 0.75rem; text-align: center; }
.squint :global(svg) { aspect-ratio: 1; height: auto; }

#offer { grid-column: 1 / -1; width: 100%; height: 100%; }

/* A locked part is ringed and not tinted, so that the shape can still be judged as solid black. */
.halo { stroke: var(--lock); stroke-width: 8px; stroke-linejoin: round; vector-effect: non-scaling-stroke; }
.part { cursor: pointer; }

@media (hover: hover) {
  .part:hover, .part.pointed-at { fill: #7a2a11; }
}

.stuck {
  display: grid;
  place-content: center;
  justify-items: center;
  gap: 1rem;
  padding: 3rem 1.5rem;
  border-radius: 1rem;
  text-align: center;
}

.stuck p { max-width: 26rem; }

.verdicts { display: grid; grid-template-columns: 1fr 1fr; gap: 0.9rem; }
.verdicts button { height: 3.25rem; border-radius: 0.8rem; font-size: 1.1rem; }

@media (prefers-reduced-motion: no-preference) {
  #offer { animation: develop 0.22s ease-out; }
}

@keyframes develop {
  from { opacity: 0.2; scale: 0.95; filter: blur(8px); }
}

@media (width < 62rem) {
  .specimen { height: min(56dvh, 100vw); padding: 0.9rem; }
  .squint { grid-template-columns: 44px 28px 18px; column-gap: 0.3rem; }
  h2 { font-size: 1.5rem; }
}

@media (forced-colors: active) and (hover: hover) {
  .part:hover, .part.pointed-at { fill: Highlight; }
}
