.toolbar {
  display: flex; flex-wrap: wrap; align-items: center; gap: 0.375rem 1rem;
  padding: 0.5rem 0.75rem; background: var(--console);
}
.group { display: flex; align-items: center; gap: 0.125rem; }
.group > span, label { margin-inline: 0.375rem; font-size: 0.75rem; color: var(--faint); }
label { margin-inline-start: auto; }
.play { min-width: 4.75rem; background: var(--wave-body); color: var(--screen); }

@media (width < 30rem) {
  .toolbar { column-gap: 0.5rem; padding-inline: 0.5rem; }
  label { flex: auto; margin: 0; }
  .segmented button { padding-inline: 0.375rem; }
}
