.checklist { grid-column: 1; display: grid; grid-template-columns: minmax(0, 1fr); gap: 0.75rem; align-content: start; }
h2 { margin: 0; font-size: 1.375rem; }
.lines { margin: 0; }
.source { font-size: 0.75rem; }
.link { color: var(--primary-text); text-decoration: underline; }

@media (width < 30rem) {
  .lines { font-size: 0.8125rem; }
  .lines :global(:is(th, td):nth-child(n)) { min-width: 0; padding-inline: 0.25rem; }
}
