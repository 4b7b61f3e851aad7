@import "stet/look";

@palette { color: #0f766e; gray: warm }

/* The editor is a dark screen in both themes. Each view's own styles are beside its code. */
:root {
  --font-size: 15px;
  --font-heading: "Iowan Old Style", "Palatino Linotype", Georgia, "Liberation Serif", serif;
  --digits: ui-monospace, "SF Mono", Menlo, Consolas, "Liberation Mono", monospace;
  --screen: #0c1518;
  --console: #152226;
  --rule: #ffffff1c;
  --faint: #93a7ab;
  --wave: #35b8a6;
  --wave-body: #a4f0e0;
  --room-tone: #d9bf94;
  --clipping: #ff6b6b;
}

.app { max-width: 110rem; margin-inline: auto; padding: 0 clamp(0.75rem, 2vw, 1.5rem) 3rem; }

.masthead {
  display: flex; flex-wrap: wrap; align-items: center; gap: 0.75rem;
  padding-block: 0.75rem; margin-bottom: 1rem; border-bottom: 1px solid var(--border);
}
.masthead > svg {
  width: 2.5rem; height: 2.5rem; padding: 0.5rem; border-radius: 10px;
  background: var(--console); color: var(--wave-body);
}
.masthead hgroup { flex: 1 1 16rem; min-width: 0; }
.masthead h1 { font-size: 1.375rem; line-height: 1.15; }
.masthead hgroup p { margin: 0; font-size: 0.8125rem; overflow-wrap: anywhere; }

.bench { display: grid; grid-template-columns: minmax(0, 1fr) 23.5rem; gap: 2.5rem 1.5rem; }
.desk { display: grid; grid-template-columns: minmax(0, 1fr); gap: 0.875rem; align-content: start; }

@media (width < 66rem) { .bench { grid-template-columns: minmax(0, 1fr); gap: 1.5rem; } }
