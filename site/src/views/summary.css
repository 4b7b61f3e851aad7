.summary { display: grid; grid-template-columns: repeat(6, auto); gap: 0.75rem 1rem; margin: 0; }
dt, .detail { font-size: 0.75rem; line-height: 1.35; color: var(--muted-foreground); }
dd, .alert { margin: 0; }
.value { font-size: 1.125rem; line-height: 1.35; font-weight: 600; white-space: nowrap; }

@media (width < 45rem) {
  .summary { grid-template-columns: repeat(3, auto); }
  .value { font-size: 1rem; }
}
