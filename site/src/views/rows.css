.rows { grid-column: 1 / -1; display: grid; gap: 2px; margin: -3px; }

.phrase { display: grid; grid-template-columns: 118px minmax(0, 1fr); gap: 4px 12px; padding: 3px; border-radius: 9px; }
.phrase.chosen { background: color-mix(in srgb, var(--duck) 13%, transparent); box-shadow: 0 0 0 1px var(--duck); }

.tag { display: flex; align-items: center; justify-content: space-between; gap: 6px; min-height: 30px; padding: 0 7px; border-radius: 7px; color: var(--duck); white-space: nowrap; }
.chosen .tag, .whose { background: var(--duck); color: #1b1300; }
.owner, .whose { font-weight: 700; }
.tally { font-size: 0.85rem; font-variant-numeric: tabular-nums; }
.whose { padding: 1px 7px; border-radius: 5px; font-size: 0.92rem; }

.boxes { display: grid; grid-template-columns: repeat(16, minmax(0, 1fr)); gap: 4px; }

.box {
  display: grid;
  place-items: center;
  height: 34px;
  border: 1px solid color-mix(in srgb, var(--duck) 30%, #1d4157);
  border-radius: 7px;
  background: #0a2c42;
  transition: none;
}

.box:nth-child(4n + 1) { background: #14425e; }
.box:hover { border-color: var(--duck); }
.box.playing { border-color: white; background: #2b7ba3; }
.box.listening { border-color: white; background: #b93d26; }
.box:disabled { border-style: dashed; background: none; opacity: 0.3; pointer-events: none; }
.box svg { width: min(100%, 30px); transition: scale 120ms; }
.box.playing svg { scale: 1.25; }

@media (width < 640px) {
  .rows { gap: 6px; }
  .phrase { grid-template-columns: minmax(0, 1fr); }
  .boxes { grid-template-columns: repeat(8, minmax(0, 1fr)); }
  .box { height: 40px; }
}
