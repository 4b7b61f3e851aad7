.overview {
  position: relative; height: 2.75rem; overflow: hidden; border-block: 1px solid var(--rule);
  cursor: grab; touch-action: none; user-select: none;
}
svg { display: block; width: 100%; height: 100%; }
path { fill: none; stroke: #5d8d8b; vector-effect: non-scaling-stroke; }
.filled { fill: #5d8d8b; }
.window {
  min-width: 3px; border: 1px solid var(--wave-body); border-radius: 3px;
  background: #a4f0e014; box-shadow: 0 0 0 100vw #0006;
}
