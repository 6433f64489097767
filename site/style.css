@import "stet/look";

@palette { color: #9be564 }

:root {
  --font-heading: "Iowan Old Style", "Palatino Linotype", Palatino, Georgia, serif;
  --font-size: 15px;
  --radius: 12px;
  --deep: #0b2226;
  --foam: #eefbf6;
  --faint: #a3c4be;
  --safe: #b5f07e;
  --dry: #ffab8f;
  --water: #6fd6ff;
}

.game { background: var(--deep); color: var(--foam); display: grid; grid-template: 100% / 1fr 21.5rem; height: 100dvh; min-height: 34rem }

/* Buttons and dialogs take the pond's color in place of the palette's gray. */
.game { --popover: #123137; --card: #123137; --secondary: #1e454b; --accent: #2a565c }

.stage { position: relative; min-width: 0 }

.stage canvas { position: absolute; inset: 0; width: 100%; height: 100%; outline: none; touch-action: none; user-select: none }

aside section h2 {
  margin: 0 0 8px;
  color: var(--faint);
  font: 700 0.7rem var(--font-sans);
  letter-spacing: 0.1em;
  text-transform: uppercase;
}

/* The list of records fits the narrowest phone. */
dialog .data-table :is(th, td):not(:first-child) { padding-left: 4px }

/* On a narrow screen the panel goes below, and its title shows so that it can be found. */
@media (width < 860px) {
  .game { display: block; height: auto }
  .stage { height: clamp(32rem, 100svh - 64px, 100vw + 300px) }

  /* The buttons come straight after the title, where they're a short scroll away. */
  aside section { order: 1 }
}

/* A finger on the canvas traces, so a window that it would fill needs margins to scroll by. */
@media (width < 860px) and (height < 28rem) {
  .stage { margin-inline: 10% }
}
