/* The stage is always on paper, like the illustration that it's for. */
.stage {
  grid-area: stage;
  position: relative;
  min-height: 0;
  overflow: hidden;
  background: #fbf8f2;
  color: #26303f;
  user-select: none;
}

svg { position: absolute; inset: 0; width: 100%; height: 100%; touch-action: none; }
.preview { opacity: 0.42; pointer-events: none; }
.preview :global(path) { fill: var(--good); }
.floor { fill: #ece5d8; }

.verdict {
  position: absolute;
  top: 1rem;
  left: 1.25rem;
  right: 21.5rem;
  display: grid;
  pointer-events: none;
  font-size: 0.875rem;
}

.verdict strong { color: var(--tone); font-size: 1.5rem; line-height: 1.3; }
.verdict em { color: var(--bad); font-style: normal; font-weight: 600; }

.hint {
  position: absolute;
  top: 1.25rem;
  right: 1.25rem;
  width: 19.5rem;
  margin: 0;
  color: #5d6470;
  font-size: 0.8125rem;
  text-align: right;
  pointer-events: none;
}

@media (width < 66rem) {
  .verdict { right: 9rem; }
  .hint { top: 0.6rem; right: 0.75rem; width: 8rem; font-size: 0.6875rem; }
}

@media (width < 56rem) {
  .stage { aspect-ratio: 1; max-height: 60dvh; width: 100%; }
  .verdict { top: 0.5rem; left: 0.75rem; font-size: 0.75rem; }
  .verdict strong { font-size: 1.1rem; }
}
