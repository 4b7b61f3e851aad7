.readout {
  display: flex; flex-wrap: wrap; align-items: center; justify-content: space-between; gap: 0.25rem 1rem;
  min-height: 3.25rem; padding: 0.375rem 1rem; border-top: 1px solid var(--rule); background: var(--console);
}
dl { display: flex; flex-wrap: wrap; gap: 0.25rem 1.75rem; margin: 0; }
dt { font-size: 0.6875rem; line-height: 1.3; color: var(--faint); }
dd { margin: 0; font: 0.8125rem/1.4 var(--digits); }
p { margin: 0; font-size: 0.8125rem; color: var(--faint); }
strong { color: var(--foreground); }
.legend::before {
  content: ""; display: inline-block; width: 0.6rem; height: 0.6rem; margin-right: 0.4rem;
  border-radius: 2px; background: var(--room-tone);
}
.advice { flex: 1 1 16rem; }
.row:empty { display: none; }
