.beached { opacity: 0.8; }
.body { fill: var(--duck); stroke: #5a3d00; stroke-width: 0.9; stroke-linejoin: round; }
.wing { fill: var(--wing); }
.beak { fill: #ff7a2e; }
.eye { fill: #1b1300; }
.ripple { fill: currentColor; fill-opacity: 0.22; stroke: currentColor; stroke-width: 2; }
.quiver { fill: none; stroke: currentColor; stroke-width: 4; stroke-linecap: round; }
