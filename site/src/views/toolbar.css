.toolbar { display: flex; flex-wrap: wrap; align-items: center; align-content: center; gap: 6px 14px; min-height: 50px; padding: 4px 12px 4px 8px; }
.toolbar > :global(:last-child) { flex: 1 1 400px; }
.tools { display: flex; gap: 2px; }
.tools [aria-pressed="true"] { background: #1d5a7c; color: white; }

@media (width < 640px) {
  .tools { flex: 1 1 100%; }
  .tools button { flex: 1; flex-direction: column; gap: 2px; height: auto; padding: 5px 0; }
}
