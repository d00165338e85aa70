.brief { width: min(70rem, 100vw - 1rem); max-width: none; padding-top: 0; scroll-padding-top: 7rem; }

/* The list is long on a phone, so the way out stays in sight. */
header {
  position: sticky;
  top: 0;
  z-index: 1;
  display: flex;
  align-items: center;
  justify-content: space-between;
  padding-block: 0.9rem 0.6rem;
  background: inherit;
}

h2 { margin: 0; font-size: 1.5rem; }

.presets { display: flex; flex-wrap: wrap; align-items: center; gap: 0.5rem 1.25rem; }
.presets p { margin: 0; font-size: 0.85rem; }

fieldset { display: block; margin: 1rem 0 0; padding: 0; border: 0; }
legend { margin-bottom: 0.35rem; padding: 0; }

.forms { display: grid; grid-template-columns: repeat(auto-fill, minmax(5.4rem, 1fr)); gap: 0.4rem; }

label { position: relative; display: grid; grid-template-columns: minmax(0, 1fr); gap: 0.2rem; margin: 0; cursor: pointer; }
label:has(:disabled) { opacity: 1; cursor: not-allowed; }
input { position: absolute; inset: 0.3rem auto auto 0.3rem; margin: 0; }

.swatch { height: 4.2rem; padding: 0.55rem; border-radius: 0.5rem; }
label:has(:not(:checked) + .name) .swatch { opacity: 0.35; }
label:has(:focus-visible) .swatch { outline: 2px solid var(--ring); outline-offset: 2px; }
.name { font-size: 0.8rem; text-align: center; }

@media (width < 44rem) {
  .brief { padding-inline: 0.75rem; }
  .segmented { display: flex; width: 100%; }
  .segmented button { flex: auto; min-width: 0; padding-inline: 0.2rem; }
  .forms { grid-template-columns: repeat(auto-fill, minmax(4.6rem, 1fr)); }
}

@media (forced-colors: active) {
  label:has(:not(:checked) + .name) .swatch { opacity: 1; border-color: Canvas; }
}
