.masthead { grid-column: 1 / -1; display: flex; flex-wrap: wrap; gap: 8px; justify-content: space-between; align-items: center; }
.masthead hgroup { display: flex; flex-flow: row wrap; align-items: baseline; gap: 0 14px; }
.masthead h1 { color: var(--duck); font-size: 1.7rem; }
.actions { display: flex; flex-wrap: wrap; align-items: center; gap: 2px; }
.actions .setting { margin-right: 8px; }
.alert { flex-basis: 100%; margin: 0; }
