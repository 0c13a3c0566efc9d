.current circle { fill: #0a3a52; stroke: #7fd8ea66; }
.current path { fill: none; stroke: #a5e8f5; stroke-width: 1.7; stroke-linecap: round; }

.rope { fill: none; stroke: currentColor; stroke-width: 2.2; stroke-linecap: round; }
.buoy { fill: currentColor; stroke: #06202f; stroke-width: 2.5; }
.chime text { fill: #06202f; font-size: 11.5px; font-weight: 700; }

.hull { fill: var(--duck); stroke: #06202f; stroke-width: 2; }
.ribs { stroke: var(--wing); stroke-width: 2.5; stroke-dasharray: 4 2.3; }
.crack { fill: #06202f; stroke: #06202f; stroke-width: 1.2; stroke-linejoin: round; }
.halo { fill: none; stroke: var(--duck); stroke-width: 2; pointer-events: none; }
.container text { fill: #1b1300; font-size: 15px; font-weight: 700; }

.piece { cursor: grab; outline: none; }
.reach { fill: transparent; stroke: transparent; stroke-width: 14; }
.course { fill: none; stroke: white; stroke-width: 1.5; stroke-dasharray: 5 7; pointer-events: none; }
.selected :is(.buoy, .hull), .current.selected circle { stroke: white; stroke-width: 3; }
.piece:focus-visible { filter: drop-shadow(0 0 5px white); }
.piece:focus-visible .reach { stroke: #ffffff30; }
.handle { fill: none; outline: none; pointer-events: none; }
.handle:focus { stroke: white; stroke-width: 3; }
