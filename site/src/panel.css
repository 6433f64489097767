aside { display: flex; flex-direction: column; gap: 22px; padding: 22px; overflow-y: auto }

h1 { margin: 0 0 6px; font-size: 1.6rem; line-height: 1.15 }
p { margin: 0; color: var(--faint); font-size: 0.9rem }
ul, ol { margin: 0; padding: 0; list-style: none }

.egg-heading, .eggs li { display: grid; grid-template-columns: 1fr 100px 64px; align-items: center }
.egg-heading :last-child, .eggs b { text-align: right }
.eggs li { height: 32px; margin: 0; border-top: 1px solid #ffffff12 }
.lost { color: var(--faint) }
.lost i { opacity: 0.25 }

.name { display: flex; align-items: center; gap: 10px }
.name i { width: 18px; height: 18px; border-radius: 50%; background-image: radial-gradient(#24201f 24%, #0000 30%) }

.drops { display: flex; gap: 7px }
.drops i { width: 12px; height: 12px; border: 1.5px solid #ffffff35; border-radius: 0 50% 50%; rotate: 45deg }
.drops .full { border-color: var(--water); background: var(--water) }
.drops .losing { border-color: var(--dry); background: #ff5a3050 }
.drops .gaining { border-color: var(--safe); background: #b5f07e70 }

.better { color: var(--safe) }
.worse { color: var(--dry) }

.words { display: flex; flex-wrap: wrap; gap: 4px }
.words li { position: relative; margin: 0; padding: 1px 6px; border-radius: 99px; background: #ffffff14; font-size: 0.75rem }
.words b { color: var(--foam) }
.words .long { background: #b5f07e22; color: var(--safe) }

footer { display: grid; gap: 10px; margin-top: auto }

@media (height < 760px) {
  aside { gap: 14px; padding-block: 16px }
  .eggs li { height: 27px }
}

/* High contrast takes away backgrounds. A drop is then told by its fill and its sign, not its hue. */
@media (forced-colors: active) {
  .name i { forced-color-adjust: none; border: 1px solid CanvasText }

  .drops { gap: 4px }
  .drops i { forced-color-adjust: none; position: relative; width: 16px; height: 16px }
  .drops :is(i, .full, .losing, .gaining) { border-color: CanvasText; background: Canvas }
  .drops .full { background: CanvasText }

  .losing::before, .gaining::before, .gaining::after { content: ""; position: absolute; inset: 5.5px 1.5px; rotate: -45deg }
  .losing::before { background: Canvas }
  .gaining::before, .gaining::after { background: CanvasText }
  .gaining::after { rotate: 45deg }
}
