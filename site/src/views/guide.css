.guide { grid-column: 1 / -1; }
h2 { margin-bottom: 1rem; font-size: 1.375rem; }
.entries { display: grid; grid-template-columns: repeat(auto-fit, minmax(10.5rem, 1fr)); gap: 1.5rem; }
article { display: grid; gap: 0.5rem; align-content: start; }
h3 { display: flex; align-items: center; gap: 0.5rem; margin: 0.25rem 0 0; font-size: 1.0625rem; }
p { margin: 0; font-size: 0.875rem; }
svg { width: 100%; height: 6.5rem; border: 1px solid var(--rule); border-radius: 10px; background: var(--screen); }
path { fill: none; stroke: var(--kind); stroke-width: 1.25; stroke-linejoin: round; vector-effect: non-scaling-stroke; }
.limit { stroke: var(--clipping); stroke-width: 1; stroke-dasharray: 3 5; opacity: 0.45; }
