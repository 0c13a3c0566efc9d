.rhythm { display: grid; grid-template-columns: 118px minmax(0, 1fr); gap: 8px 12px; }

.spill {
  grid-row: span 2;
  flex-direction: column;
  height: auto;
  padding: 8px 4px;
  border: 0;
  background: var(--duck);
  color: #2b1f00;
  font-weight: 700;
}

.spill:hover { background: #ffe27a; }
.spill :global(svg) { width: 28px; height: 28px; fill: currentColor; }

.boxes { display: grid; grid-template-columns: repeat(16, minmax(0, 1fr)); gap: 4px; }

.box {
  display: grid;
  place-items: center;
  height: 44px;
  border: 1px solid #2c5d79;
  border-radius: 7px;
  background: #0a2c42;
  transition: none;
}

.box:nth-child(4n + 1) { background: #14425e; }
.box:hover { border-color: var(--duck); }
.box.playing { border-color: white; background: #2b7ba3; }
.box.listening { border-color: white; background: #b93d26; }
.box:disabled { border-style: dashed; background: none; opacity: 0.3; pointer-events: none; }
.box svg { width: min(100%, 36px); transition: scale 120ms; }
.box.playing svg { scale: 1.25; }

.transport { display: flex; flex-wrap: wrap; align-items: center; justify-content: space-between; gap: 6px 10px; }
.transport :global(.setting input[type="range"]) { width: 62px; }
.pause { width: 6.4em; }

@media (width < 640px) {
  .rhythm { grid-template-columns: minmax(0, 1fr); }
  .spill { grid-row: auto; flex-direction: row; }
  .boxes { grid-template-columns: repeat(8, minmax(0, 1fr)); }
}
