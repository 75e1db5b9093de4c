.timeline {
  --ruler-height: 2.25rem;
  --graph-height: 4.25rem;
  grid-area: timeline;
  display: grid;
  grid-template-columns: 9rem minmax(0, 1fr);
  gap: 1rem;
  padding: 0.375rem 1rem 0.625rem;
  border-top: 1px solid var(--border);
  font-size: 0.8125rem;
  user-select: none;
}

.transport, .labels .lane { display: flex; align-items: center; justify-content: space-between; }
.transport, .ruler { height: var(--ruler-height); }
.transport button { min-width: 4.75rem; }
.clock { font-weight: 600; white-space: nowrap; }
.graph-label { display: grid; align-content: center; height: var(--graph-height); }
.lane { height: 1.625rem; }
.lane .link { min-height: 0; font-size: 0.75rem; }

.tracks, .tracks .lane { position: relative; }
.tracks .lane { border-top: 1px solid var(--border); }
.ruler span { position: absolute; top: 0.875rem; padding-left: 0.25rem; border-left: 1px solid var(--border); white-space: nowrap; }
.ruler span::after { content: " s"; }

/* The slider lies unseen over the ruler and the graph, and the playhead is drawn in its place. */
input {
  position: absolute;
  top: 0;
  height: calc(var(--ruler-height) + var(--graph-height));
  margin: 0;
  appearance: none;
  opacity: 0;
  cursor: ew-resize;
}

input::-webkit-slider-thumb { appearance: none; width: 2px; height: 6rem; }
input::-moz-range-thumb { width: 2px; border: 0; }

.playhead {
  position: absolute;
  inset-block: 0.5rem 0;
  width: 2px;
  margin-left: -1px;
  background: var(--foreground);
  pointer-events: none;
}

.playhead::before {
  content: "";
  position: absolute;
  top: -4px;
  left: -6px;
  width: 14px;
  height: 14px;
  border-radius: 4px 4px 8px 8px;
  background: inherit;
}

input:focus-visible ~ .playhead::before { outline: 2px solid var(--ring); outline-offset: 2px; }

.key-pose {
  position: absolute;
  z-index: 1;
  width: 1.5rem;
  height: 100%;
  min-height: 0;
  margin-left: -0.75rem;
  padding: 0;
  cursor: grab;
  touch-action: none;
}

.key-pose::before {
  content: "";
  position: absolute;
  inset: calc(50% - 6px);
  border: 2px solid var(--foreground);
  border-radius: 2px;
  background: var(--background);
  rotate: 45deg;
}

.key-pose.current::before { background: #eda932; scale: 1.2; }

.clip, .slip { position: absolute; inset-block: 3px; border-radius: 4px; }
.clip { display: flex; color: #26303f; font-size: 0.75rem; line-height: 1.2rem; touch-action: none; }
.on-floor { background: #c3d3ea; }
.on-seat { background: #ecd0ac; }
.on-step { background: #dccbec; }
.on-rail { background: #b9e0d5; }
.clip-body { flex: 1; min-width: 0; overflow: hidden; text-indent: 0.375rem; cursor: grab; }
.clip-start, .clip-end { flex: 0 1 0.5rem; background: #26303f30; cursor: ew-resize; }
.clip-start { border-radius: 4px 0 0 4px; }
.clip-end { border-radius: 0 4px 4px 0; }

.slip {
  background: repeating-linear-gradient(-45deg, #d43d35a0 0 3px, transparent 3px 7px);
  pointer-events: none;
}

@media (width < 56rem) {
  .timeline { grid-template-columns: 7.5rem minmax(0, 1fr); gap: 0.75rem; }
  .ruler span::after { content: none; }
}
