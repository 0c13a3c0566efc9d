.group { width: min(330px, 100vw - 40px); }
.group + .group { margin-top: 4px; border-top: 1px solid var(--rule); }
.group > p { margin: 0; padding: 6px 8px 2px; }
.title { color: var(--duck); font-size: 0.92rem; font-weight: 700; }
.name { display: grid; padding-block: 3px; white-space: pre-wrap; overflow-wrap: anywhere; }
.own-sea { display: grid; grid-template-columns: minmax(0, 1fr); grid-auto-flow: column; }
h2 { overflow-wrap: anywhere; }
.tool { width: 34px; padding-inline: 0; justify-content: center; }
