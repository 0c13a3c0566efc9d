.sketch { fill: none; stroke: white; stroke-width: 2.5; stroke-linecap: round; stroke-linejoin: round; }
.brush { stroke: #a5e8f577; stroke-width: 16; }
.land { fill: #c9b388aa; }
.net { fill: url(#mesh); }
.mesh { stroke: #ffffff99; }
