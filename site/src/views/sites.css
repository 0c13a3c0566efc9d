.trial-lane { fill: none; stroke: #d8f3fa55; stroke-width: 1.5; stroke-dasharray: 0.1 8; stroke-linecap: round; }
.trial-lane.best { stroke: var(--advice); stroke-width: 2.4; }

.site { color: #b9d9e6; font-size: 12px; }
.site rect { fill: #0a2c42; stroke: currentColor; }
.tether { stroke: currentColor; stroke-opacity: 0.7; }
.site :is(text, circle) { fill: currentColor; }
.letter { font-weight: 700; }
.lap { stroke: #082f49; stroke-width: 4; paint-order: stroke; }

.site.best { color: var(--advice); }
.site.best rect { fill: currentColor; }
.site.best .letter { fill: #04281a; }

@media (width < 640px) {
  .letter { font-size: 16px; }
}
