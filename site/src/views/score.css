.score { display: grid; gap: 0.5rem; overflow-y: auto; padding: 1rem; }
h2 { margin: 0; font-size: 1.5rem; }
h3 { margin: 0.5rem 0 0; font-size: 1rem; }
p { margin: 0; font-size: 0.875rem; }
ul { margin: 0; padding: 0; list-style: none; }
li { border-top: 1px solid var(--border); }
button { display: flex; align-items: center; gap: 0.625rem; width: 100%; padding-block: 0.5rem; }
