.stage { position: relative; overflow: hidden; cursor: text; touch-action: pan-y; user-select: none; }
.stage:focus-visible { outline: 1px solid var(--wave); outline-offset: -1px; }
