.cursor { opacity: 0; outline: none; pointer-events: none; stroke: white; stroke-width: 3; stroke-linecap: round; }
.cursor:focus { opacity: 1; filter: drop-shadow(0 0 3px black); }
