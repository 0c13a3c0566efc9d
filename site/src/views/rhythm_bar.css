.rhythm { display: grid; grid-template-columns: 118px minmax(0, 1fr); gap: 4px 12px; }

.spill {
  grid-row: span 2;
  flex-direction: column;
  height: auto;
  margin-top: 6px;
  padding: 4px;
  border: 0;
  background: var(--duck);
  color: #2b1f00;
  font-weight: 700;
}

.spill:hover { background: #ffe27a; }
.spill :global(svg) { width: 24px; height: 24px; fill: currentColor; }

.settings { display: flex; flex-wrap: wrap; align-items: center; gap: 6px 18px; }
.own { margin-top: 6px; }
.pause { width: 6.4em; margin-left: auto; }

@media (width < 640px) {
  .rhythm { grid-template-columns: minmax(0, 1fr); gap: 10px; }
  .spill { grid-row: auto; order: -1; flex-direction: row; margin: 0; padding: 10px 4px; }
  .own { margin: 0; padding-bottom: 10px; border-bottom: 1px solid var(--rule); }
}
