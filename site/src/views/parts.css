.parts {
  display: grid;
  grid-template-columns: repeat(auto-fill, minmax(10rem, 1fr));
  gap: 0.4rem;
  margin: 0;
  padding: 0;
  list-style: none;
}

.roomy { grid-template-columns: repeat(auto-fill, minmax(17rem, 1fr)); }

li { display: grid; grid-template-columns: minmax(0, 1fr) auto auto; align-content: start; align-items: center; margin: 0; }
li .override { grid-column: 1 / -1; margin: 0.15rem 0.4rem 0; color: #ffb59c; font-size: 0.8rem; }

.untick { margin-inline-start: 0.2rem; color: var(--muted-foreground); }

.lock {
  display: flex;
  align-items: center;
  gap: 0.6rem;
  width: 100%;
  padding: 0.35rem 0.65rem 0.35rem 0.35rem;
  border: 1px solid var(--border);
  border-radius: 0.7rem;
  color: var(--muted-foreground);
}

.lock:hover { background: var(--accent); }
.lock[aria-pressed="true"] { border-color: var(--lock); background: #c8461e30; color: #ffb59c; }

.swatch { flex: none; width: 2.9rem; height: 2.9rem; padding: 0.3rem; border-radius: 0.45rem; }
[aria-pressed="true"] .swatch { fill: var(--lock); }
.faint { opacity: 0.25; }

.words { display: grid; flex: 1; text-align: start; line-height: 1.25; }
.words small { color: inherit; }
.words b { color: var(--foreground); font-weight: 550; }

@media (height < 46rem) {
  .swatch { width: 2.2rem; height: 2.2rem; }
}

@media (forced-colors: active) {
  .lock[aria-pressed="true"] {
    forced-color-adjust: auto;
    padding: calc(0.35rem - 3px);
    padding-inline-end: calc(0.65rem - 3px);
    border: 4px solid Highlight;
  }

  [aria-pressed="true"] .swatch { fill: var(--ink); }
  .faint { opacity: 1; outline: 1px dashed; }
}
