@import "stet/look";

@palette { color: #9be564 }

:root {
  --font-heading: "Iowan Old Style", "Palatino Linotype", Palatino, Georgia, serif;
  --font-size: 15px;
  --radius: 12px;
  --deep: #0b2226;
  --foam: #eefbf6;
  --faint: #a3c4be;
  --safe: #b5f07e;
  --dry: #ffab8f;
  --water: #6fd6ff;
}

.game { background: var(--deep); color: var(--foam); display: grid; height: 100dvh; min-height: 34rem }

.stage { position: relative; min-width: 0 }

.stage canvas { position: absolute; inset: 0; width: 100%; height: 100%; outline: none; touch-action: none; user-select: none }
