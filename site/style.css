@import "stet/look";

@palette { color: #1b8fb5 }

:root {
  --font-size: 14px;
  --font-heading: "Iowan Old Style", "Palatino Linotype", Palatino, Georgia, serif;
  --radius: 9px;
  --duck: #ffd43b;
  --deep: #051622;
  --panel: #0b2434;
  --rule: #1d4157;
  --advice: #8ff5c4;
}

body { background: var(--deep); }

/* The sea is as wide as it can be while the controls below it stay in the window. */
.app {
  display: grid;
  grid-template-columns: minmax(0, max(720px, (100dvh - 262px) * 5 / 3)) 330px;
  justify-content: center;
  align-content: start;
  gap: 10px 16px;
  min-height: 100dvh;
  padding: 12px 16px;
  background: var(--deep);
}

.app > main { display: grid; grid-template-columns: minmax(0, 1fr); gap: 8px; align-content: start; }

.masthead { grid-column: 1 / -1; display: flex; flex-wrap: wrap; gap: 8px; justify-content: space-between; align-items: center; }
.masthead hgroup { display: flex; flex-flow: row wrap; align-items: baseline; gap: 0 14px; }
.masthead h1 { color: var(--duck); font-size: 1.7rem; }
