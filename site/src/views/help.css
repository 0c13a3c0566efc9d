.help { width: min(760px, 100vw - 24px); max-width: none; background: var(--popover); }
.halves { display: grid; grid-template-columns: repeat(auto-fit, minmax(260px, 1fr)); gap: 16px 36px; }
ol { display: grid; gap: 12px; align-content: start; margin: 0; padding-left: 1.3em; }
strong { color: var(--duck); }
.hint { margin-top: 12px; }
