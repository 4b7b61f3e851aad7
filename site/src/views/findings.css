.when { display: grid; justify-items: end; gap: 0.125rem; }

/* This lies over the row's own button. */
.when button { position: relative; z-index: 1; }
