@import "stet/look";

@palette { color: #1b8fb5 }

:root {
  --font-size: 14px;
  --font-heading: "Iowan Old Style", "Palatino Linotype", Palatino, Georgia, serif;
  --radius: 9px;
  --deep: #051622;
  --panel: #0b2434;
  --rule: #1d4157;
  --faint: #9dbccd;
  --advice: #8ff5c4;
  --popover: light-dark(white, #0f3044);
  --accent: light-dark(#e3f1f7, #071f2e);
}

:root, .wears-yellow { --duck: #ffd43b; --wing: #f2ac12; }
.wears-pink { --duck: #ff9ccb; --wing: #ec62a4; }
.wears-green { --duck: #8be05c; --wing: #4fb135; }
.wears-white { --duck: #f6f8fa; --wing: #b7c5d1; }

body { background: var(--deep); }

.app {
  /* The sea is as wide as it can be while the controls below it stay in the window. */
  --sea-width: max(520px, (100dvh - 226px - var(--rows) * 42px) * 5 / 3);

  display: grid;
  grid-template-columns: minmax(0, max(960px, var(--sea-width))) 330px;
  justify-content: center;
  align-content: start;
  gap: 10px 16px;
  min-height: 100dvh;
  padding: 12px 16px;
  background: var(--deep);
}

.app > main { display: grid; grid-template-columns: minmax(0, 1fr); gap: 8px; align-content: start; }


.app > aside { display: flex; flex-direction: column; gap: 8px; min-width: 0; }

.panel { display: grid; gap: 6px; align-content: start; padding: 10px 12px; border: 1px solid var(--rule); border-radius: 12px; background: var(--panel); }
.panel > header { display: flex; align-items: center; gap: 8px; }
.panel > header > :is(button, label) { margin-left: auto; }
.panel h2 { margin: 0; font-size: 1.2rem; }

.setting { display: flex; align-items: center; gap: 7px; white-space: nowrap; }
.setting input[type="range"] { width: 76px; }
.hint { margin: 0; color: var(--faint); font-size: 0.92rem; line-height: 1.35; }
.reading { min-width: 3ch; color: var(--faint); font-variant-numeric: tabular-nums; }
select.compact { width: auto; min-height: 30px; padding-block: 0; border-color: #3d7392; background-color: #0a2c42; }

@media (width < 1040px) {
  .app { grid-template-columns: minmax(0, 1fr); }
  .app > aside { display: grid; grid-template-columns: repeat(auto-fit, minmax(290px, 1fr)); }
}

@media (width < 640px) {
  .app { padding: 10px 8px; }
}
