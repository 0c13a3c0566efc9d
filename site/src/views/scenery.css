.lanes { fill: none; stroke: #6fd3e6; stroke-opacity: 0.17; stroke-width: 1; }
.shallows { fill: none; stroke: #4fe0d2; stroke-opacity: 0.13; stroke-linejoin: round; }
.sand { fill: #c9b388; fill-rule: evenodd; stroke: #e9fbf6aa; stroke-width: 2.5; }
.grass { fill: #6f9f68; }
.palm { fill: #2c6a4a; }
.coconut { fill: #6b4a2b; }
