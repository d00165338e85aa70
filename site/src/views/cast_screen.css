.limit { display: grid; grid-template-columns: repeat(auto-fit, minmax(min(20rem, 100%), 1fr)); gap: 1rem 3rem; align-items: center; }
.limit b { color: var(--primary-text); font-size: 1.3rem; font-variant-numeric: tabular-nums; }
.limit input { width: 100%; }
.ends { display: flex; justify-content: space-between; gap: 1rem; }

.picture-drop {
  display: flex;
  flex-flow: row wrap;
  align-items: center;
  justify-content: space-between;
  gap: 0.75rem;
  padding: 0.9rem 1.25rem;
  border: 1px dashed var(--input);
  border-radius: 0.8rem;
}

.picture-drop.dropping { border-color: var(--primary); background: var(--accent); }
.picture-drop p { margin: 0; }

.members {
  display: grid;
  grid-template-columns: repeat(auto-fill, minmax(min(19rem, 100%), 1fr));
  gap: 1rem;
  margin: 0;
  padding: 0;
  outline: none;
}

li { display: grid; grid-template: 1fr / minmax(0, 1fr) auto; align-items: end; margin: 0; padding: 1rem; border-radius: 0.8rem; scroll-margin: 1rem; }
li small, li button { color: var(--faded-ink); }
li button:hover { background: #0001; }
h3 { font-size: 1.2rem; overflow-wrap: anywhere; }

.pictures { grid-column: 1 / -1; display: grid; grid-template: 11rem / 1fr 1fr; gap: 0.5rem; margin-bottom: 0.75rem; align-self: start; }

.warning {
  grid-column: 1 / -1;
  display: grid;
  grid-template-columns: auto minmax(0, 1fr);
  align-items: center;
  gap: 0.6rem;
  margin: 0 0 0.75rem;
  padding: 0.6rem 0.75rem;
  border-radius: 0.5rem;
  background: #8f2408;
  color: white;
  font-weight: 600;
}
