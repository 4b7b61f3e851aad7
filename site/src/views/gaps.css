h3 { margin: 0.5rem 0 0; font-size: 1.0625rem; }
.gaps { max-width: 22rem; max-height: 19rem; margin: 0; }
.link { color: var(--primary-text); text-decoration: underline; }
