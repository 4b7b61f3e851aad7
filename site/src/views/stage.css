.stage { position: relative; overflow: hidden; cursor: text; touch-action: pan-y; user-select: none; }
.stage:focus-visible { outline: 1px solid var(--wave); outline-offset: -1px; }

.stretch, .finding, .selection, .cursor, .playhead { min-width: 1px; pointer-events: none; }
.finding {
  display: flex; justify-content: center;
  background: color-mix(in srgb, var(--kind) 16%, transparent);
  box-shadow: inset 1px 0 var(--kind), inset -1px 0 var(--kind);
}
.finding.accepted { background: none; box-shadow: none; border-inline: 1px dashed var(--kind); }
.stretch {
  display: flex; justify-content: center; align-items: start;
  border-inline: 1px dashed var(--room-tone); background: color-mix(in srgb, var(--room-tone) 14%, transparent);
}
.stretch span {
  margin-top: 1.75rem; padding: 2px 4px; border-radius: 3px;
  font-size: 0.6875rem; line-height: 1; background: var(--room-tone); color: var(--screen);
}
.selection { background: #ffffff21; box-shadow: inset 1px 0 #fffc, inset -1px 0 #fffc; }
.cursor { background: linear-gradient(#fff, #fff) center / 1px 100% no-repeat, #ffffff14; }
.playhead { min-width: 2px; background: var(--wave-body); }
