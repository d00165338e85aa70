.frame { height: max(calc(100dvh - 11.5rem), 20rem); border: 1px solid var(--border); border-radius: 1rem; overflow: hidden; }

.tree { width: 100%; margin: auto; }

.descent { fill: none; stroke: #d6c7a8; stroke-width: 3; }
.descent.distant { stroke: #5d5446; stroke-width: 2; stroke-dasharray: 6 8; }
.descent.traced { stroke: var(--primary); stroke-width: 5; }

.kin { fill: var(--ink); cursor: pointer; }
.kin rect { fill: var(--paper); }
.kin text { fill: var(--faded-ink); font-size: 13px; text-anchor: middle; }
.kin.breeding rect { stroke: var(--primary); stroke-width: 5; }
.kin.off-sheet rect { fill: #b9b09e; }

.kin, .descent { transition: opacity 0.15s; }
.tracing :is(.kin, .descent):not(.traced) { opacity: 0.25; }

/* The tag lies over other cards, and mustn't keep the pointer from them. */
.screen :global(#name-tag) {
  padding: 0.25rem 0.6rem;
  border: 1px solid var(--primary);
  border-radius: 0.4rem;
  background: var(--background);
  font-size: 1rem;
  white-space: nowrap;
  pointer-events: none;
}

@media (forced-colors: active) {
  .descent, .descent.distant, .kin rect { stroke: CanvasText; }
  .kin.off-sheet rect { fill: var(--paper); stroke-dasharray: 6 6; }
  .tracing .kin:not(.traced) { opacity: 1; }
}
