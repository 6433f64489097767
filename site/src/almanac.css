.turn { position: absolute; top: 12px; left: 16px; pointer-events: none; text-shadow: 0 1px 4px #04203a90 }
.turn h2 { margin: 0; font-size: 1.7rem; line-height: 1.2 }
.turn h2 span { font-size: 1.1rem; font-weight: 400 }
.turn p { display: flex; align-items: center; gap: 6px; margin: 2px 0 0 }

.headline { display: flex; align-items: center; gap: 10px }
.score { padding: 1px 10px; border-radius: 99px; background: #061a1ed0; font-size: 0.85rem; white-space: nowrap }
.score strong { color: var(--safe); font-size: 1.1rem }
.turn .chase {
  display: grid;
  gap: 0;
  width: fit-content;
  padding: 1px 8px;
  border-radius: 8px;
  background: #061a1ea0;
  font-size: 0.85rem;
  line-height: 1.25;
}

.turn b {
  display: inline-grid;
  place-content: center;
  width: 1.6em;
  height: 1.6em;
  border: 1.5px solid #fff;
  border-radius: 50%;
  background: var(--deep);
}

.days { display: grid; grid-template-columns: repeat(5, 1fr); gap: 6px; text-align: center }
.day ol { display: flex; align-items: end; gap: 1px; height: 44px; margin: 0; padding: 0; list-style: none }
.day li { flex: 1; margin: 0; border-radius: 4px; color: var(--deep); font-size: 11px; font-weight: 700; line-height: 18px }
.day small { color: var(--faint) }

.needs-1 { height: 18px; background: #8fd3dd }
.needs-2 { height: 31px; background: #ffd37a }
.needs-3 { height: 44px; background: #ff8f6b }
.past { opacity: 0.25 }
[aria-current="true"] { position: relative; outline: 2px solid #fff; outline-offset: 1px }

.due { display: flex; align-items: center; gap: 8px; margin: 8px 0 0; color: var(--faint); font-size: 0.85rem }

.due::before {
  content: "";
  flex: none;
  width: 18px;
  height: 18px;
  border-radius: 50%;
  background: #ffc261;
  outline: 1.5px dashed #a4570e;
  outline-offset: -4px;
  forced-color-adjust: none;
}
