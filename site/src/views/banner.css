.verdict {
  display: flex; flex-wrap: wrap; align-items: center; gap: 0.375rem 1rem;
  padding: 0.375rem 0.5rem 0.375rem 0.875rem; border-radius: 10px; background: var(--destructive-soft);
}
.verdict > div { flex: 1 1 16rem; }
p { margin: 0; font-size: 0.8125rem; }
strong { margin-inline-end: 0.375rem; font-size: 1.0625rem; color: var(--destructive); }
.ready { background: var(--success-soft); }
.ready strong { color: var(--success); }
