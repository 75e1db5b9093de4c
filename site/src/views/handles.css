.knob, .prop { cursor: grab; outline: none; }
.knob.planted { cursor: ew-resize; }
.lever { stroke: #26303f; stroke-width: 5; stroke-dasharray: 10 10; pointer-events: none; }
.target { fill: transparent; }
.dot { fill: #fff; stroke: #26303f; stroke-width: 7; }
.planted .dot { fill: var(--good); stroke: #fff; }
.knob:is(:hover, :focus) .target { fill: #2f6fed40; }

text {
  display: none;
  fill: #26303f;
  stroke: #fbf8f2;
  stroke-width: 14;
  stroke-linejoin: round;
  paint-order: stroke;
  font-size: 52px;
  text-anchor: middle;
  pointer-events: none;
}

.knob:is(:hover, :focus-visible) text { display: block; }
