.advice { display: flex; align-items: center; justify-content: space-between; gap: 8px; min-height: 40px; color: var(--advice); }
.advice p { margin: 0; line-height: 1.35; }
.advice button { flex: none; border: 0; background: var(--advice); color: #04281a; font-weight: 700; }

.findings { --row-background: transparent; border: 0; background: none; font-size: 0.92rem; transition: opacity 150ms; }
.stale .findings { opacity: 0.4; }
.findings :global(:is(th, td)) { height: 25px; padding: 0 6px; border: 0; background: none; white-space: nowrap; }
.findings :global(th) { color: var(--faint); }
.findings :global(tr:has(.best) td) { background: #8ff5c41a; color: var(--advice); }

.letter { display: inline-grid; place-items: center; width: 21px; height: 21px; min-height: 0; border: 1px solid var(--faint); border-radius: 5px; font-size: 11px; font-weight: 700; }
.letter:hover { background: #ffffff2a; }
.letter.best { border-color: var(--advice); background: var(--advice); color: #04281a; }
.here { margin-left: 6px; padding: 1px 5px; border-radius: 3px; background: #b93d26; color: white; font-size: 11px; }
