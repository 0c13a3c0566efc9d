.laps { flex: 1; }
svg { width: 100%; max-width: 420px; }
text { fill: var(--faint); font-size: 11px; text-anchor: end; dominant-baseline: central; }
.row-line { stroke: var(--rule); }
.thread path { fill: none; stroke: currentColor; stroke-opacity: 0.55; stroke-width: 1.5; }
.thread circle { fill: currentColor; }
.hint { min-height: 2lh; }
