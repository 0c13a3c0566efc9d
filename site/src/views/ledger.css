.ledger { display: grid; grid-template-columns: repeat(4, 1fr); gap: 0; margin: 0; text-align: center; }
.ledger div { position: relative; display: flex; flex-direction: column-reverse; }
.ledger div + div::before { content: "+"; position: absolute; top: 0.1em; left: -0.3em; color: var(--faint); }
.ledger div:nth-child(2)::before { content: "="; }
.ledger div:first-child dd { color: var(--duck); }
dt { color: var(--faint); font-size: 0.85rem; font-weight: 400; line-height: 1.2; }
dd { margin: 0; font-size: 1.5rem; font-weight: 600; line-height: 1.1; font-variant-numeric: tabular-nums; }
.hint.total { margin-block: -3px -4px; font-size: 0.85rem; line-height: 1.2; text-align: center; font-variant-numeric: tabular-nums; }
