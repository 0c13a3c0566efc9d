.sea {
  position: relative;
  justify-self: center;
  width: min(100%, var(--sea-width));
  aspect-ratio: 5 / 3;
  overflow: hidden;
  border-radius: 14px;
  background: radial-gradient(ellipse at 45% 50%, #06243c, #083551 55%, #0b4a63);
  user-select: none;
}

.sea > :global(svg), .sea > :global(canvas) {
  position: absolute;
  inset: 0;
  width: 100%;
  height: 100%;
  will-change: transform;
}

.sea :global(text) { text-anchor: middle; dominant-baseline: central; }
.ducks { pointer-events: none; }
#sea { cursor: crosshair; touch-action: none; }

.sea :global(.token) { scale: var(--token-scale); }
