/* Beside the editor, the panel takes the editor's height, and its list scrolls. */
.panel {
  contain: size; display: flex; flex-direction: column; overflow: hidden;
  border: 1px solid var(--border); border-radius: 12px; background: var(--card);
}
.tabs { flex: none; margin: 0; padding-inline: 0.875rem; }
.sheet { display: flex; flex: 1; flex-direction: column; min-height: 0; margin: 0; padding: 0; }
footer {
  display: flex; align-items: center; gap: 0.25rem; min-height: 3.25rem; margin-top: auto;
  padding: 0.5rem 0.75rem; border-top: 1px solid var(--border);
}

@media (width < 66rem) { .panel { contain: none; max-height: 36rem; } }
