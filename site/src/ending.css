.ending {
  position: absolute;
  top: 44%;
  left: 50%;
  width: min(25rem, 100% - 24px);
  padding: 24px 18px;
  border: 1px solid #ffffff30;
  border-radius: 22px;
  background: var(--deep);
  box-shadow: 0 18px 50px #0007;
  outline: none;
  text-align: center;
  translate: -50% -50%;
  animation: appear 0.5s;
}

@keyframes appear { from { opacity: 0 } }

h2 { margin: 0 0 6px; color: var(--safe); font: 700 2.5rem/1.1 var(--font-heading) }
p { margin: 0 }
dl { display: grid; grid-template-columns: repeat(3, 1fr); gap: 0; margin: 16px 0 }
dt { color: var(--faint); font-size: 0.8rem }
dd { margin: 0; font-size: 1.1rem; font-weight: 700 }
.points { margin-bottom: 0; padding: 8px 0; border-radius: 14px; background: #ffffff10 }
.points dd { font-size: 1.4rem }
.total dd { color: var(--safe) }
.nest-record { margin-top: 10px }
.new { color: #ffd37a; font-size: 1.2rem; font-weight: 700 }
.row { justify-content: center }
