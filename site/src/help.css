h2 { outline: none }
ul { display: grid; gap: 14px; margin: 16px 0; padding: 0 }
li { display: flex; gap: 14px; margin: 0 }
li p { margin: 0 }

i {
  display: grid;
  flex: none;
  place-content: center;
  width: 40px;
  height: 40px;
  border: 2px solid #fff;
  border-radius: 50%;
  color: #123a40;
  font-size: 1.15rem;
  font-style: normal;
  font-weight: 700;
  forced-color-adjust: none;
}

.traced { background: #a5ec62 }
.doomed { background: #ffc261; outline: 2px dashed #a4570e; outline-offset: -6px }
.safety { background: var(--deep); color: #fff }
.points { background: var(--deep); color: var(--safe) }
.water { background: #d93a17; color: #fff }
