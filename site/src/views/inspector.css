.inspector { display: flex; flex-wrap: wrap; align-items: center; gap: 6px; }
.hint { flex: 1; }
.notes { display: grid; grid-template-columns: repeat(11, 1fr); gap: 2px; flex: 1 1 280px; max-width: 460px; }
.notes button { display: grid; place-items: center; height: 30px; border-radius: 15px; font-size: 11px; font-weight: 700; }
.notes button:hover { background: #ffffff1c; }
.notes button[aria-pressed="true"] { background: currentColor; }
.notes [aria-pressed="true"] span { color: #06202f; }
