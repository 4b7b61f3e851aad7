.when { display: grid; justify-items: end; gap: 0.125rem; }

/* This lies over the row's own button. */
.when button { position: relative; z-index: 1; }

/* Accepting a finding doesn't move the rows below it. */
.badge { margin-block: -0.25rem; }
