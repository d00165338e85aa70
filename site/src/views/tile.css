.tile {
  display: grid;
  grid-template: minmax(0, 1fr) auto / minmax(0, 1fr);
  gap: 0.35em;
  width: 100%;
  height: var(--tile-height);
  padding: 0.7em 0.7em 0.35em;
  border-radius: 0.6rem;
  font-size: inherit;
  text-align: center;
  transition: background 0.12s;
}

.tile:hover { background: #fffdf6; }
span { overflow: hidden; color: var(--faded-ink); text-overflow: ellipsis; white-space: nowrap; }
