textarea { field-sizing: fixed; height: 9rem; font-family: var(--digits); }
