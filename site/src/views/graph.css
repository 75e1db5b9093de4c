.graph { display: block; width: 100%; height: var(--graph-height); }
.margin { fill: var(--tone); }
.margin.is-steady { opacity: 0.5; }
.trouble { fill: var(--bad); opacity: 0.1; }
path { fill: none; stroke: var(--foreground); vector-effect: non-scaling-stroke; }
.edge { opacity: 0.6; }
.promise { stroke: var(--good); stroke-width: 2.5; }
