.ruler, .waveform, .phrases, .levels { position: relative; overflow: hidden; }
svg { position: absolute; inset: 0; width: 100%; height: 100%; }
path { fill: none; vector-effect: non-scaling-stroke; stroke-linejoin: round; }
.over { position: absolute; top: 0; bottom: 0; }

.ruler { height: 1.5rem; border-bottom: 1px solid var(--rule); }
.ruler span {
  position: absolute; bottom: 0; padding: 0 4px 3px; border-left: 1px solid var(--faint);
  font: 0.6875rem/1.2 var(--digits); color: var(--faint);
}

.waveform { height: clamp(11rem, 88dvh - 25.5rem - var(--verdict-height, 0rem), 30rem); }
.grid { stroke: var(--rule); }
.full-scale { stroke: var(--clipping); stroke-dasharray: 3 5; opacity: 0.55; }
.outline { fill: var(--wave); stroke: var(--wave); }
.body { fill: var(--wave-body); }
.magnified .outline { fill-opacity: 0.6; }
.magnified .body { opacity: 0.2; }
.line { stroke: var(--wave); stroke-width: 1.5; }
.stems { stroke: var(--wave); opacity: 0.3; }
.dots { stroke: var(--wave-body); stroke-width: 5; stroke-linecap: round; }

.scale {
  position: absolute; left: 3px; translate: 0 -50%; padding: 1px 3px; border-radius: 3px;
  font: 0.625rem/1 var(--digits); color: var(--faint);
  background: color-mix(in srgb, var(--screen) 92%, transparent);
}
.top { top: 4.5%; }
.half { top: 27.3%; }

.phrases { height: 1.5rem; border-block: 1px solid var(--rule); }
.segment {
  container-type: inline-size; display: grid; place-content: center; overflow: hidden;
  font-size: 0.6875rem; white-space: nowrap;
}
.phrase { background: #1d4b4c; color: var(--wave-body); border-radius: 3px; }
.pause { color: var(--room-tone); }
@container (width < 6rem) { .word { display: none; } }
@container (width < 2.75rem) { .pause > span { display: none; } }
@container (width < 0.875rem) { .phrase > span { display: none; } }

.levels { height: clamp(5.5rem, 12dvh, 9rem); }
.level { fill: #27393f; }
.room-tone { fill: var(--room-tone); }

@media (width < 45rem) {
  .ruler .odd { display: none; }
  .waveform { height: 11rem; }
}
