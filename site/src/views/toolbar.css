.toolbar { display: flex; flex-wrap: wrap; align-items: center; align-content: center; gap: 6px 14px; min-height: 50px; padding: 4px 12px 4px 8px; }
.toolbar > :global(:last-child) { flex: 1 1 400px; }
.tools { display: flex; flex-wrap: wrap; gap: 2px; }
.tools [aria-pressed="true"] { background: #1d5a7c; color: white; }
