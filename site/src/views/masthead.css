.masthead { grid-column: 1 / -1; display: flex; flex-wrap: wrap; gap: 8px; justify-content: space-between; align-items: center; }
.masthead hgroup { display: flex; flex: 1 1 440px; flex-flow: row nowrap; align-items: baseline; gap: 0 14px; min-width: 0; }
.masthead hgroup p { overflow: hidden; text-overflow: ellipsis; white-space: nowrap; }
.masthead .sea-name { color: white; font-family: var(--font-heading); font-size: 1.25rem; font-weight: 700; line-height: 1.2; }
.tagline { flex: 1 1 0; }
.masthead h1 { flex: none; color: var(--duck); font-size: 1.7rem; }
.actions { display: flex; flex-wrap: wrap; align-items: center; gap: 2px; }
.actions .setting { margin-right: 8px; }
.alert { flex-basis: 100%; margin: 0; }

@media (width < 1040px) {
  .masthead hgroup { flex-wrap: wrap; }
  .masthead .tagline { flex-basis: 100%; white-space: normal; }
}
