.parents { --tile-height: 7.5rem; display: grid; grid-auto-flow: column; grid-auto-columns: 1fr; gap: 0.5rem; font-size: 0.75rem; }

.founder {
  display: grid;
  place-items: center;
  min-height: 7.5rem;
  padding: 1rem;
  border: 1px dashed var(--input);
  border-radius: 0.6rem;
  text-align: center;
}

.segmented { display: flex; width: 100%; }
.segmented button { flex: 1; }

.nearest { display: grid; grid-template-columns: 7.5rem minmax(0, 1fr); gap: 0.8rem; align-items: center; overflow-wrap: anywhere; }
.nearest .paper { border-radius: 0.6rem; }
.nearest b { font: 2rem var(--font-heading); }
