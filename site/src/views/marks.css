.trail, .footing, .missed, .balance { pointer-events: none; }
.trail circle { fill: var(--tone); }
.footing { stroke: var(--good); stroke-width: 16; stroke-linecap: round; }
.missed { fill: none; stroke: var(--bad); stroke-width: 10; stroke-dasharray: 22 14; }

.column { fill: var(--good); opacity: 0.09; }
.base, .point { fill: var(--good); }
text { fill: #5d6470; font-size: 60px; text-anchor: middle; }
.plumb { stroke: var(--tone); stroke-width: 8; stroke-dasharray: 24 14; }
.bob, .weight path { fill: var(--tone); }
.weight circle { fill: #fff; stroke: var(--tone); stroke-width: 8; }

.fall {
  fill: none;
  stroke: var(--tone);
  stroke-width: 18;
  stroke-linecap: round;
  stroke-linejoin: round;
}
