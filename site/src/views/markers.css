.emblem {
  display: inline-grid; flex: none; place-content: center; width: 1.25rem; height: 1.25rem;
  border-radius: 5px; background: var(--kind); color: var(--screen);
}
.emblem :global(svg) { width: 0.8125rem; height: 0.8125rem; stroke-width: 2.5; }
.emblem.accepted { background: var(--screen); color: var(--kind); box-shadow: inset 0 0 0 1px var(--kind); }

.flags { position: relative; height: 1.75rem; overflow: hidden; }
.flag { position: absolute; top: 0; display: grid; place-content: center; width: 1.75rem; height: 1.75rem; min-width: 0; min-height: 0; padding: 0; }
.tick { position: absolute; top: 0; width: 3px; height: 0.5rem; translate: -50%; background: var(--kind); }
.tick.accepted { height: 3px; opacity: 0.6; }
