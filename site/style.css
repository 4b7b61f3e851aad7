@import "stet/look";

@palette { color: #0f766e; gray: warm }

/* The editor is a dark screen in both themes. Each view's own styles are beside its code. */
:root {
  --font-size: 15px;
  --font-heading: "Iowan Old Style", "Palatino Linotype", Georgia, "Liberation Serif", serif;
  --digits: ui-monospace, "SF Mono", Menlo, Consolas, "Liberation Mono", monospace;
  --screen: #0c1518;
  --console: #152226;
  --rule: #ffffff1c;
  --faint: #93a7ab;
  --wave: #35b8a6;
  --wave-body: #a4f0e0;
  --room-tone: #d9bf94;
  --clipping: #ff7b7b;
}

.kind-clipping { --kind: var(--clipping); }
.kind-flat_top { --kind: #ffab5e; }
.kind-click { --kind: #f5e050; }
.kind-seam { --kind: #c9a2ff; }
.kind-silence { --kind: #7dbcff; }

h2 { font-family: var(--font-heading); }
.digits { font: 0.8125rem var(--digits); }

/* The tables in the panel. A row's button covers the whole row. */
.listing { min-height: 0; margin: 0; border: 0; border-radius: 0; }
.listing tr { --row-background: var(--card); }
.listing tr:has([aria-current="true"]) { --row-background: color-mix(in srgb, var(--primary) 14%, var(--card)); }
.listing :is(th, td):nth-child(n) { padding-inline: 0.625rem; }
.listing .entry {
  display: flex; gap: 0.625rem; align-items: start; padding-block: 0.375rem;
  text-align: start; line-height: 1.3; white-space: normal;
}
.listing .entry .muted { font-size: 0.75rem; font-weight: 400; }

.app { max-width: 110rem; margin-inline: auto; padding: 0 clamp(0.75rem, 2vw, 1.5rem) 3rem; }

.masthead {
  display: flex; flex-wrap: wrap; align-items: center; gap: 0.75rem;
  padding-block: 0.75rem; margin-bottom: 1rem; border-bottom: 1px solid var(--border);
}
.masthead > svg {
  width: 2.5rem; height: 2.5rem; padding: 0.5rem; border-radius: 10px;
  background: var(--console); color: var(--wave-body);
}
.masthead hgroup { flex: 1 1 16rem; min-width: 0; }
.masthead h1 { font-size: 1.375rem; line-height: 1.15; }
.masthead hgroup p { margin: 0; font-size: 0.8125rem; overflow-wrap: anywhere; }

.bench { display: grid; grid-template-columns: minmax(0, 1fr) 23.5rem; gap: 2.5rem 1.5rem; }
.desk { display: grid; grid-template-columns: minmax(0, 1fr); gap: 0.875rem; align-content: start; }
/* The waveform makes room for the verdict, so that the editor still fits the window. */
.desk:has(.verdict) { --verdict-height: 3.5rem; }

@media (width < 66rem) { .bench { grid-template-columns: minmax(0, 1fr); gap: 1.5rem; } }
@media (width < 30rem) {
  .masthead > .row { flex: 1; }
  .masthead > .row > button { flex: auto; }
  .masthead > .row svg { display: none; }
}
