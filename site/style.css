@import "stet/look";

@palette { color: #e8913a; gray: warm }

/* The page is a dark desk, and every silhouette is black ink on lit paper. */
:root {
  --font-heading: "Iowan Old Style", "Palatino Linotype", Palatino, Georgia, serif;
  --paper: #f3ead6;
  --ink: #0d0b09;
  --faded-ink: #665a48;
  --lock: #c8461e;
}

h1, h2, h3 { margin: 0; font-family: var(--font-heading); }

.app { display: grid; grid-template: auto minmax(0, 1fr) / minmax(0, 1fr); min-height: 100dvh; }
.app > main { padding: 1.25rem; outline: none; scroll-margin-top: 10rem; }
[role="tabpanel"] { margin: 0; padding: 0; }

.masthead {
  display: flex;
  flex-wrap: wrap;
  align-items: center;
  gap: 0.25rem 2rem;
  min-height: 3.75rem;
  padding: 0.4rem 1.25rem;
  border-bottom: 1px solid var(--border);
}

.masthead h1 { font-size: 1.6rem; font-style: italic; }
.masthead [role="tablist"] { border: 0; box-shadow: none; }
.masthead .tools { display: flex; align-items: center; gap: 0.25rem; margin-inline-start: auto; }

.paper { background: var(--paper); color: var(--ink); fill: var(--ink); }
.silhouette { display: block; width: 100%; height: 100%; min-height: 0; overflow: visible; }

@media (width < 62rem) {
  .app > main { padding: 0.75rem; }
  .masthead { padding-inline: 0.75rem; column-gap: 1.25rem; }
}

@media (width < 44rem) {
  .masthead nav { order: 1; flex-basis: 100%; }
  .masthead [role="tab"] { flex: 1; justify-content: center; }
}

.panel { display: grid; gap: 0.6rem; align-content: start; }
.panel h2 { font-size: 1.25rem; }
.panel p { margin: 0; color: var(--muted-foreground); font-size: 0.85rem; line-height: 1.4; }

.screen { display: grid; grid-template-columns: minmax(0, 1fr); gap: 1.1rem; }
.screen > header { display: flex; flex-wrap: wrap; align-items: center; gap: 0.6rem; }
.screen > header hgroup { flex: 1 1 20rem; }
.screen > header h2 { font-size: 1.5rem; }

/* A contrast theme replaces the paper but not an SVG's fill, so both take the theme's own colors. */
@media (forced-colors: active) {
  :root { --paper: Canvas; --ink: CanvasText; --faded-ink: CanvasText; }
  .paper { border: 1px solid; }
}
